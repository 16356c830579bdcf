// What both kinds of plot draw for a run: its pressures in bar, at every point of the route.
import ./axis { Axis }
import ./route { Route }
import ./verdict { Run }
import ./water

// These are in the order that they're drawn, so that the pressures are on top.
pub table Curve | symbol: u8 | title: Str {
  vapor         | '~'        | "vapor pressure"
  minimum       | '-'        | "lower limit"
  maximum       | '='        | "upper limit"
  lowest        | 'v'        | "lowest"
  highest       | '^'        | "highest"
}

pub fn Curve.values(self, run: Run) -> List<F64> {
  List.filled_by(run.points.size, index => water.to_float(match self {
    :vapor => run.vapor_pressure
    :minimum => run.limits[index].min_allowed
    :maximum => run.limits[index].max_allowed
    :lowest => run.points[index].lowest
    :highest => run.points[index].highest
  }))
}

// Whether this curve is where it mustn't be at a point.
pub fn Curve.breaches(self, run: Run, index: Size) -> Bool {
  (point, limits) = (run.points[index], run.limits[index])
  match self {
    :highest => point.highest > limits.max_allowed
    :lowest => point.lowest < limits.min_allowed or point.lowest <= run.vapor_pressure
    :vapor | :minimum | :maximum => false
  }
}

pub fn axis_for(values: [F64], max_steps: Int) -> Axis {
  (some(low), some(high)) = (values.min(), values.max()) else panic("a route has points")
  axis.covering(low, high, max_steps)
}

pub fn pressure_axis(run: Run, max_steps: Int) -> Axis {
  axis_for(Curve.all.flat_map(curve => curve.values(run)), max_steps)
}

pub fn length(route: Route) -> F64 { route.places[route.places.size - 1].distance }
