# Reviews
Each is of the commit that it names. The bugs below have since been dealt with as the owner asked, and
the questions settled. README.md has the limits that remain.

## 2027-01-08, of ab39db5
One new bug. The code hasn't changed since the review below, so its three still stand. "The model" is
a fresh method of characteristics in C, which isn't committed.

### 1. A gravity main near its full flow is recommended a time that vaporizes, with no caution
The input is a 21 km main that starts steeply, at about 1,000 m above the sea. Friction leaves 0.39 bar
at README.md's gate valve. Unlike the earlier bugs, it needs no vessel and no `time_step_s`.

    echo '{"tank": {"water_level_m": 101, "outlet_height_m": 100}, "air_pressure_bar": 0.9,
      "sections": [
        {"length_m": 200, "diameter_mm": 300, "end_height_m": 0, "wave_speed_m_s": 1000,
         "friction_factor": 0.02, "max_pressure_bar": 25, "min_pressure_bar": -0.8},
        {"length_m": 21000, "diameter_mm": 300, "end_height_m": 0, "wave_speed_m_s": 1000,
         "friction_factor": 0.02, "max_pressure_bar": 25, "min_pressure_bar": -0.8}],
      "flow_l_s": 82, "closing_times_s": [1.5, 10],
      "valve": {"curve": [{"open_percent": 10, "kv_m3_h": 130}, {"open_percent": 25, "kv_m3_h": 390},
        {"open_percent": 50, "kv_m3_h": 1100}, {"open_percent": 75, "kv_m3_h": 3100},
        {"open_percent": 100, "kv_m3_h": 5000}]}}' | tmp/main -

**Right:** 10 s, or at least the caution for a sudden closing (SPEC.md, and rule 9 of NOTES.md).
Closing in 1.5 s reaches -0.98 bar at 32 m, where the limit is -0.8 and the water vaporizes at -0.88.
With `"time_step_s": 0.004` or 0.002, the program itself says "VAPORIZES at 32 m", and recommends 10 s.
The model agrees, with 10 and 40 times the cells. No wave speed is adjusted at any of those steps.

**It did:** `1.5 s  20.88 bar  21200 m  -0.48 bar  40 m  within limits`, "Recommended closing time:
1.5 s", no caution, and exit code 0. The opening never falls by over a tenth in a step, so the program
keeps to NOTES.md's test for suddenness, and still breaks rule 9.

An ideal valve breaks a limit in the same way. Leave out `valve`, `air_pressure_bar` and the first
section's `min_pressure_bar`, and use a tank at 53 m with its outlet at 50 m, 150 mm pipe, 10.3 l/s and
0.5 s, which is over 12 steps. That's recommended, with a lowest of 0.18 bar and no caution. Ten times
the cells find -0.07 bar, and the model agrees.

It's rare. One search had 467 such mains that were recommended with no caution, and three of them
failed with eight times the cells.

### For the owner to decide
- **Should a wide, short pipe with friction be followed for longer, or get a caution?** README.md warns
  of later peaks, but gives 3% as the worst with friction. Both of these are recommended with no
  caution, and break their upper limit later. The model finds that with the same cells and with four
  times as many, and so does the program when it's made to go on. The peaks come after hundreds of
  swings, so a real pipe may well damp them.

  | Tank's level, outlet | Sections, each ending at a height of 0 | Flow | Closing | Limit | Reported | Later |
  |-|-|-|-|-|-|-|
  | 82 m, 50 m | 100 m of 800 mm, at 1,150 m/s and a friction of 0.02, with a 2 l vessel that's half air | 260 l/s | 0.5 s | 10 bar | 9.73 bar | 10.14 bar, by 500 s |
  | 80 m, 0 m | 70 m of 1,000 mm and 20 m of 995 mm, at 1,200 m/s and 0.012 | 236 l/s | 0.01 s | 15 bar | 14.24 bar | 15.25 bar, by 150 s |

- **Should two short pieces of pipe cost a minute and a half?** Add sections of 0.5 m and 0.55 m to the
  end of village.json (200 mm, level, 1,200 m/s), and it takes 92 s on four cores. It's announced, and
  follows the 1% rule for wave speeds. But a step of 0.0004 s gives the same table to 0.01 bar in 1 s,
  though only as a rough look.
- **Should an air pressure in the wrong unit be refused?** Give village.json limits of -1 and 40 bar,
  `"water_temperature_c": 80` and times of 8 s and 15 s. It flags 8 s as vaporizing. Add
  `"air_pressure_bar": 101.3`, which is in kPa, and it recommends 8 s, as only just passing.
- **Should a very brief fall of under a tenth get a caution?** Of 207 steep mains whose first stage cut
  9% or 14% within a step and a half, all recommended with no caution, six times the cells found dips
  up to 0.13 bar lower. One went from 0.05 to -0.01 bar, past its limit, after a stage of 2 ms.

### Tried, with no bug found
- The tuned calculation against the model at the same step, on 339 pipelines of up to 40 sections. They
  mixed 80 to 600 mm pipe, plastic and steel, sections with and without friction, one-cell sections, up
  to three vessels, and two-stage valves with flat parts and dead travel. The table missed no peak or
  dip. It was over 0.02 bar too cautious in just four, all of them sudden closings.
- Finer cells, for a wide main that ends in a short narrow pipe (331 runs), and for a small vessel at
  the valve of a main near its full flow (307). No verdict changed.
- 2,000 sections, 2,000 closing times with every plot, 50 vessels, and a curve of 100,001 points. None
  took over 6 s.
- Input from a process, a closed input and output, and names that aren't UTF-8. `--svg` to /dev/stdout,
  /dev/null, a dangling link and a missing folder. Limits of 9e13, null or six decimals, and a time of -0.

The SVG picture still hasn't been checked by eye, as there was nothing to draw it with.

## 2027-01-07, of d19173f
Three bugs. The first two recommend an unsafe time, with no caution and exit code 0. "The model" is a
textbook method of characteristics in C, which was written for this review and isn't committed.

### 1. A slightly shorter `time_step_s` recommends a run that vaporizes
The input is a 12.5 km main, described every 50 m. Its chosen step is 0.025 s.

    python3 -c 'import json; print(json.dumps({
      "tank": {"water_level_m": 100, "outlet_height_m": 60},
      "sections": 250 * [{"length_m": 50, "diameter_mm": 300, "end_height_m": 60,
        "wave_speed_m_s": 1000, "friction_factor": 0.02,
        "max_pressure_bar": 16, "min_pressure_bar": -0.8}],
      "flow_l_s": 44, "closing_times_s": [5, 10, 40], "time_step_s": 0.02}))' | tmp/main -

**Right:** 40 s, or no recommendation from this step. Closing in 5 s reaches 9.98 and -1.11 bar, and
vaporizes. The program says so itself with no step given and with 0.005 s, and the model agrees.
SPEC.md and rules 1 and 2 of NOTES.md rule that time out.

**It did:** `5 s  8.97 bar  12500 m  -0.15 bar  12500 m  within limits`, and "Recommended closing
time: 5 s". Its first table does show that every wave speed changed by -16.7%. But README.md warns only
of a longer step, so an installer would take this for the more accurate answer.

### 2. With a vessel shortly before the valve, the recommended time breaks a limit
The input has README.md's gate valve, 10 m past a vessel, and leaves the step to the program.

    echo '{"tank": {"water_level_m": 26, "outlet_height_m": 21},
      "sections": [
        {"length_m": 5000, "diameter_mm": 200, "end_height_m": 0, "wave_speed_m_s": 1150,
         "friction_factor": 0.02, "max_pressure_bar": 16,
         "air_vessel": {"volume_l": 4000, "air_l": 2000}},
        {"length_m": 10, "diameter_mm": 200, "end_height_m": 0, "wave_speed_m_s": 1150,
         "friction_factor": 0.02, "max_pressure_bar": 16}],
      "flow_l_s": 25, "closing_times_s": [1.5, 10],
      "valve": {"curve": [{"open_percent": 10, "kv_m3_h": 130}, {"open_percent": 25, "kv_m3_h": 390},
        {"open_percent": 50, "kv_m3_h": 1100}, {"open_percent": 75, "kv_m3_h": 3100},
        {"open_percent": 100, "kv_m3_h": 5000}]}}' | tmp/main -

**Right:** 10 s, or at least a caution (rules 1 and 9). Closing in 1.5 s takes the valve's own point to
-0.17 bar, below its limit of 0. The model finds that with 10 and 40 times the cells. So does the
program with `"time_step_s": 0.00144928`, which is six times, and it then finds a peak of 4.64 bar.

**It did:** `1.5 s  4.31 bar  5010 m  0.38 bar  5010 m  within limits`, and "Recommended closing time:
1.5 s". That closing takes 172 steps. The dip is missed by 0.55 bar, or about 15% of the surge, where
README.md gives 4% for an ideal valve that takes ten steps or more.

An ideal valve does it too. Leave out `valve`, and use a tank at 21 m with its outlet at 16 m, sections
of 10,000 m and 20 m of 150 mm pipe at 1,000 m/s, an 8,000 l vessel with 4,000 l of air, 9 l/s, and
times of 0.41 s and 10 s. It recommends 0.41 s (20 steps), with a lowest of 0.14 bar and no caution.
Six times the cells find -0.04 bar, and the model agrees.

### 3. If two vessels empty, the report names the first, and not the worst (minor)

    echo '{"tank": {"water_level_m": 30, "outlet_height_m": 0},
      "sections": [
        {"length_m": 500, "diameter_mm": 200, "end_height_m": 0, "wave_speed_m_s": 1000,
         "friction_factor": 0.02, "max_pressure_bar": 16, "air_vessel": {"volume_l": 107, "air_l": 100}},
        {"length_m": 500, "diameter_mm": 200, "end_height_m": 0, "wave_speed_m_s": 1000,
         "friction_factor": 0.02, "max_pressure_bar": 16, "air_vessel": {"volume_l": 505, "air_l": 500}}],
      "flow_l_s": 30, "closing_times_s": [2]}' | tmp/main -

**Right:** "air vessel empties at 1000 m", since NOTES.md says that a fault is reported where it's
worst. In the model, that vessel is 58 l too small (11%), and the first is 0.35 l too small (0.3%).

**It did:** "air vessel empties at 500 m". The verdict and the exit code are right.

### For the owner to decide
- **Should `--svg` spare a description that has a typo?** Given a copy of village.json with `flow_ls`
  for `flow_l_s`, or with a flow of 0, `--svg` replaced it without a word, and exited with 0.
- **Should a rough look's picture say that it's rough?** With a step of 0.5 s, the village's has
  "Closing in 15 s: within limits" in green, and no warning for someone who's handed only the picture.
- **Is a caution enough for a pipe with no friction?** Of 50 that the model followed for 3,000 s, six
  had a later peak, and one of those a dip 0.27 bar lower. All six had a caution, and a recommended
  time. None of 100 with friction had a later peak of over 0.01 bar.

### Tried, with no bug found
- `--plot-top` with `--plot-all` and `--svg`, on 1,634 generated pipelines, with rough looks and tops
  from 0.00001 to 9e13. The text scale's end, the notice and the number of limit lines in the picture
  were right. The tables, advice and exit code never changed. A top below a peak does as NOTES.md says.
- On 230 of them, closed in 30 s, the table's pressures were within 0.03 bar of the model's.
- Six times the cells, on 640 other runs that were recommended with no caution. No figure in the
  table was missed by over about 0.15 bar.
- A fall of about 0.19 across two steps, in the village. It gets no caution, as the owner settled, and
  six times the cells found a dip 0.02 bar lower.
- Odd values of BAR. Input that's cut short, is doubled, repeats a name, has a byte order mark, or is
  the program's own report. A full disk. `--svg` to a folder, and to a description through a link.
