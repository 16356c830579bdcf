# Notes

## Open questions about the spec
- **Should `--svg` spare a description whose mistake is a `<` at its very start,** such as git's
  `<<<<<<<` on line 1? The test that you gave takes it for a picture, against rule 11. It's replaced,
  unless it's the one being checked.

## Rules that must always hold
1. A recommended time keeps every point of my pipe within its section's limits.
2. A run in which the water would vaporize is flagged, and is never recommended.
3. No time is ever recommended from a coarse step, in words, in the picture or by the exit code. At
   any other step, the shortest time that passes is. Nor is one ever recommended from wave speeds
   that are over 1.2% from mine.
4. The pressures are those of the water hammer equations, and no peak is missed.
5. Each section has a whole number of cells, and I'm told of any change to its wave speed.
6. A plot never hides a peak or a dip, whatever `--plot-top` says.
7. If the recommended time only just passes, at any point of my pipe or in any vessel, I'm told.
8. Whatever its curve and stages, the valve starts at my steady flow, its opening never grows, and
   it's shut by the closing time.
9. A sudden closing is never recommended without its caution, unless there's a vessel at the valve.
   It's sudden if an ideal valve takes under 50 time steps, or if a real valve's opening falls by over
   a fiftieth in one step, however long the whole travel takes.
10. `--plot-top` changes only the plots. My tables, advice, cautions and exit code are the same with it
    or without.
11. `--svg` never replaces a description, even one with a mistake.

Rules 1, 2, 4 and 7 are about the time and the points that were followed. README.md says how close
that is.

## Other rules
- If a time passes and a longer one fails, the shorter is recommended, with a caution.
- Pressures are judged to the nearest pascal. One may equal a limit, but reaching the vapor pressure
  counts as vaporizing. The table rounds the highest up and the lowest down.
- A pressure that's within rounding error of half a pascal may be rounded either way.
- A joint has to meet the limits of both its sections.
- If the valve shuts in under two time steps, the wave is felt in full inside the first and last cell
  of each section that has no vessel between it and the valve. Those sections' end points then also
  take the pressures from there, so a fault can be reported at the tank's own outlet.
- An ideal valve that takes exactly 50 time steps isn't sudden, to a part in a trillion.
- With `valve`, those two rules go by the largest fall of its opening in one step, in either stage,
  and not by the closing time. Over a half is judged as 0 s is, and over a fiftieth is sudden.
- That step is one of the run's own, counted from when the valve starts to move. So a brief fall that
  straddles two steps counts as two smaller ones, and one of up to 4% can go without a caution.
- A valve's *opening* is the flow that it and its outlet would pass at the steady pressure, as a share
  of the steady flow. The outlet loses whatever steady pressure the fully open valve doesn't.
- A vessel only just passes if under 5% of its volume is ever water, even at the start. Exactly 5% is
  enough, to a part in a trillion.
- The positions at which a valve cuts the flow by a tenth and by half count the pipe's friction. On a
  tie, along a flat part of the curve or between two decimals, they're the most open.
- A time that's listed twice is tried once, and the results go from the shortest to the longest.
- A fault is reported at the point where it's worst, and on a tie at the one nearest the tank. Among
  vessels that empty, the worst is the one whose most air is the largest share of its own volume.
- A run that vaporizes isn't also called too low.
- From the closing time, even if the Kv reached 0 sooner, a run goes on in rounds of 20 of the
  pipeline's slowest swings. It ends after a round in which no point's extremes moved by over 1 cm of
  water, or the water vaporized, and no sooner. That's the same with or without friction.
- A chosen time step gives about 500 cells or more, and changes no wave speed by over 1%. It's also
  short enough that friction takes at most 1% of the flow in a step, and that the quickest air vessel
  takes two steps to respond. The valve doesn't affect it.
- The report rounds a chosen step down, so that it's safe to give back, and a given one to the nearest.
- A `time_step_s` is coarse if it's longer than the chosen one, or if it changes any section's wave
  speed by over 1.2%, up or down. It's obeyed, as a rough look, however far it changes the wave
  speeds. It's refused only if friction would take over half the flow in one step, which is unstable.
- A change in wave speed of under a part in a trillion is rounding error, and is reported as "none".
  Nor is a `time_step_s` coarse if it's only that much longer than the chosen one, or changes a
  wave speed by only that much over 1.2%.
- A text plot puts each pressure in the nearest row. Where marks share a cell, a breach wins, and then
  a highest pressure.
- Without `--plot-top`, a pressure scale takes in every limit, so a very high limit flattens the plot.
  With it, the scale ends at BAR or at that run's own peak, whichever is higher, rounded up to a tick.
  The vapor pressure is always drawn, so the scale reaches that too. There's no remark when a scale
  goes past BAR, and a limit above BAR is left off even if that scale has room for it.
- `--plot-top` leaves off a lower limit that's above BAR, as it does an upper one. A breach of a limit
  that's left off is still marked.
- The picture says that limits are left off just once, under its legend.
- BAR goes by its value, so 1e1 and 12.600000 will do. It's held as any other pressure is, so one of
  over about 92 trillion bar is refused.
- A description is refused if it has an unknown name, if the tank can't drive its flow out of the
  valve, if an air vessel would start in a vacuum, or if its numbers are too large to calculate with.
- A `valve` is refused for its `curve`, then for its `first_stage`, and then for being too small to
  pass the steady flow. A tank that's too low is refused before any of those.
- A pipeline's size has no limit. A job of over about 50 billion updates of a point is announced on
  standard error before it starts. That's several seconds of one core's work. The notice names the
  step that would be chosen, rounded down so that giving it isn't coarse.
- A refusal that can be known before the runs start comes with no notice. One for a surge that grows
  too large to calculate can still follow it.
- For `--svg`, a byte order mark is UTF-8's and white space is ASCII's. A file that has only those
  isn't empty, and is spared. So is one that can't be read.
- A standard stream, such as /dev/stdout, takes the picture even if it's being added to a file.
