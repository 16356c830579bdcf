# Notes

## Rules that must always hold
1. A recommended time keeps every point of my pipe within its section's limits.
2. A run in which the water would vaporize is flagged, and is never recommended.
3. No time is ever recommended from a coarse step, in words, in the picture or by the exit code. At
   any other step, the shortest time that passes is. A step is coarse if it's longer than the chosen
   one, or if it puts any wave speed over 1.2% from mine.
4. The pressures are those of the water hammer equations, and no peak is missed.
5. Each section has a whole number of cells, and I'm told of any change to its wave speed.
6. A plot never hides a peak or a dip, whatever options I give.
7. If the recommended time only just passes, at any point of my pipe or in any vessel, I'm told.
8. Whatever its curve and stages, the valve starts at my steady flow, its opening never grows, and
   it's shut by the closing time.
9. A sudden closing is never recommended without its caution, unless there's a vessel at the valve.
   It's sudden if an ideal valve takes under 50 time steps, or if a real valve's opening falls by over
   a fiftieth in one step, in either stage, however long the whole travel takes. The steps are the
   run's own, counted from when the valve starts to move.
10. `--plot-top` changes only the plots. My tables, advice, cautions and exit code are the same with it
    or without.
11. `--svg` never replaces a description, even one with a mistake. The exception is a file that begins
    with `<`, which counts as a picture even if it's a description that starts with git's `<<<<<<<`.

Rules 1, 2, 4 and 7 are about the time and the points that were followed. "How close it is" in
README.md says what that can miss.

## Other rules
These are the ones that neither SPEC.md nor README.md gives.

### Refusals
- A description is refused if it has an unknown name, if the tank can't drive its flow out of the
  valve, if an air vessel would start in a vacuum, or if its numbers are too large to calculate with.
- A `valve` is refused for its `curve`, then for its `first_stage`, and then for being too small to
  pass the steady flow. A tank that's too low is refused before any of those.
- A `time_step_s` is obeyed however far it changes the wave speeds. It's refused as too long only if
  friction would take over half the flow in one step, which is unstable.

### The runs
- A time that's listed twice is tried once, and the results go from the shortest to the longest.
- A chosen time step gives about 500 cells or more. It's also short enough that friction takes at most
  1% of the flow in a step, and that the quickest air vessel takes two steps to respond. The valve
  doesn't affect it.
- A run's rounds start at the closing time, even if the Kv reached 0 sooner. Each lasts for 20 of the
  pipeline's slowest swings, with or without friction.
- If an ideal valve shuts in under two time steps, the wave is felt in full inside the first and last
  cell of each section that has no vessel between it and the valve. Those sections' end points then
  also take the pressures from there, so a fault can be reported at the tank's own outlet. A real
  valve whose opening falls by over a half in one step is judged in this way, as 0 s is.
- A pipeline's size has no limit. A job of over about 50 billion updates of a point, which is several
  seconds of one core's work, is announced on standard error before it starts. The notice names the
  step that would be chosen. The only refusal that can follow it is for a surge that grows too large
  to calculate, as that can't be known before the runs.

### The verdict
- A pressure may equal a limit, but reaching the vapor pressure counts as vaporizing. A run that
  vaporizes isn't also called too low.
- A joint has to meet the limits of both its sections.
- The positions at which a valve cuts the flow by a tenth and by half count the pipe's friction. On a
  tie, along a flat part of the curve or between two decimals, they're the most open.

### Rounding
- Pressures are judged to the nearest pascal, and one that's within rounding error of half a pascal
  may go either way. The table rounds the highest up and the lowest down.
- A given time step is printed rounded to the nearest. The notice of a slow job rounds the chosen one
  down, as the report does.
- A difference of under a part in a trillion is rounding error. It doesn't make a step coarse, a
  closing sudden or a vessel's water under 5%, and it doesn't break a tie between a valve's positions.
  So exactly 1.2%, 50 steps and 5% will all do, and so small a change in wave speed is given as "none".

### Plots and pictures
- A text plot puts each pressure in the nearest row. Where marks share a cell, a breach wins, and then
  a highest pressure.
- `--plot-top BAR` leaves off every limit above BAR, lower or upper, even if the scale has room for it,
  but still marks a breach of one. The picture says that limits are left off just once, under its
  legend. There's no remark when a scale goes past BAR. BAR goes by its value, so 1e1 and 12.600000
  will do, and like any other pressure it's refused above about 92 trillion bar.
- For `--svg`, a byte order mark is UTF-8's and white space is ASCII's. A file that has only those
  isn't empty, and is spared. So is one that can't be read. A standard stream, such as /dev/stdout,
  takes the picture even if it's being added to a file.
