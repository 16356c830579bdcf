// Estimates a job's work before it starts. One very short section or tiny air vessel can make every
// run slow.
import ./grid { Grid }
import ./pipeline { Pipeline }
import ./study
import ./surge

// Work is counted in updates of one point, and one core takes several seconds over this much.
const notable_work = 5e10
const work_per_joint = 10
const work_per_vessel = 300

// `steps` is about how many all the runs will take together.
pub data Workload { steps: F64, work_per_step: Int }

pub fn Workload.new(line: Pipeline, grid: Grid) -> Workload {
  vessels = line.sections.count(section => section.air_vessel is not none)
  Workload {
    steps: study.times_to_try(line.closing_times_s).sum(time => surge.expected_steps(grid, time)),
    work_per_step: grid.point_count()
      + work_per_joint * line.sections.size
      + work_per_vessel * vessels,
  }
}

pub fn Workload.is_slow(self) -> Bool { @steps * F64(@work_per_step) > notable_work }
