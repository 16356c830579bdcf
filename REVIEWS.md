# Reviews

## 2027-01-07, of d19173f
Three bugs. The first two recommend an unsafe time, with no caution and exit code 0. "The model" is a
textbook method of characteristics in C, which was written for this review and isn't committed.

### 1. A slightly shorter `time_step_s` recommends a run that vaporizes
The input is a 12.5 km main, described every 50 m. Its chosen step is 0.025 s.

    python3 -c 'import json; print(json.dumps({
      "tank": {"water_level_m": 100, "outlet_height_m": 60},
      "sections": 250 * [{"length_m": 50, "diameter_mm": 300, "end_height_m": 60,
        "wave_speed_m_s": 1000, "friction_factor": 0.02,
        "max_pressure_bar": 16, "min_pressure_bar": -0.8}],
      "flow_l_s": 44, "closing_times_s": [5, 10, 40], "time_step_s": 0.02}))' | tmp/main -

**Right:** 40 s, or no recommendation from this step. Closing in 5 s reaches 9.98 and -1.11 bar, and
vaporizes. The program says so itself with no step given and with 0.005 s, and the model agrees.
SPEC.md and rules 1 and 2 of NOTES.md rule that time out.

**It did:** `5 s  8.97 bar  12500 m  -0.15 bar  12500 m  within limits`, and "Recommended closing
time: 5 s". Its first table does show that every wave speed changed by -16.7%. But README.md warns only
of a longer step, so an installer would take this for the more accurate answer.

### 2. With a vessel shortly before the valve, the recommended time breaks a limit
The input has README.md's gate valve, 10 m past a vessel, and leaves the step to the program.

    echo '{"tank": {"water_level_m": 26, "outlet_height_m": 21},
      "sections": [
        {"length_m": 5000, "diameter_mm": 200, "end_height_m": 0, "wave_speed_m_s": 1150,
         "friction_factor": 0.02, "max_pressure_bar": 16,
         "air_vessel": {"volume_l": 4000, "air_l": 2000}},
        {"length_m": 10, "diameter_mm": 200, "end_height_m": 0, "wave_speed_m_s": 1150,
         "friction_factor": 0.02, "max_pressure_bar": 16}],
      "flow_l_s": 25, "closing_times_s": [1.5, 10],
      "valve": {"curve": [{"open_percent": 10, "kv_m3_h": 130}, {"open_percent": 25, "kv_m3_h": 390},
        {"open_percent": 50, "kv_m3_h": 1100}, {"open_percent": 75, "kv_m3_h": 3100},
        {"open_percent": 100, "kv_m3_h": 5000}]}}' | tmp/main -

**Right:** 10 s, or at least a caution (rules 1 and 9). Closing in 1.5 s takes the valve's own point to
-0.17 bar, below its limit of 0. The model finds that with 10 and 40 times the cells. So does the
program with `"time_step_s": 0.00144928`, which is six times, and it then finds a peak of 4.64 bar.

**It did:** `1.5 s  4.31 bar  5010 m  0.38 bar  5010 m  within limits`, and "Recommended closing time:
1.5 s". That closing takes 172 steps. The dip is missed by 0.55 bar, or about 15% of the surge, where
README.md gives 4% for an ideal valve that takes ten steps or more.

An ideal valve does it too. Leave out `valve`, and use a tank at 21 m with its outlet at 16 m, sections
of 10,000 m and 20 m of 150 mm pipe at 1,000 m/s, an 8,000 l vessel with 4,000 l of air, 9 l/s, and
times of 0.41 s and 10 s. It recommends 0.41 s (20 steps), with a lowest of 0.14 bar and no caution.
Six times the cells find -0.04 bar, and the model agrees.

### 3. If two vessels empty, the report names the first, and not the worst (minor)

    echo '{"tank": {"water_level_m": 30, "outlet_height_m": 0},
      "sections": [
        {"length_m": 500, "diameter_mm": 200, "end_height_m": 0, "wave_speed_m_s": 1000,
         "friction_factor": 0.02, "max_pressure_bar": 16, "air_vessel": {"volume_l": 107, "air_l": 100}},
        {"length_m": 500, "diameter_mm": 200, "end_height_m": 0, "wave_speed_m_s": 1000,
         "friction_factor": 0.02, "max_pressure_bar": 16, "air_vessel": {"volume_l": 505, "air_l": 500}}],
      "flow_l_s": 30, "closing_times_s": [2]}' | tmp/main -

**Right:** "air vessel empties at 1000 m", since NOTES.md says that a fault is reported where it's
worst. In the model, that vessel is 58 l too small (11%), and the first is 0.35 l too small (0.3%).

**It did:** "air vessel empties at 500 m". The verdict and the exit code are right.

### For the owner to decide
- **Should `--svg` spare a description that has a typo?** Given a copy of village.json with `flow_ls`
  for `flow_l_s`, or with a flow of 0, `--svg` replaced it without a word, and exited with 0.
- **Should a rough look's picture say that it's rough?** With a step of 0.5 s, the village's has
  "Closing in 15 s: within limits" in green, and no warning for someone who's handed only the picture.
- **Is a caution enough for a pipe with no friction?** Of 50 that the model followed for 3,000 s, six
  had a later peak, and one of those a dip 0.27 bar lower. All six had a caution, and a recommended
  time. None of 100 with friction had a later peak of over 0.01 bar.

### Tried, with no bug found
- `--plot-top` with `--plot-all` and `--svg`, on 1,634 generated pipelines, with rough looks and tops
  from 0.00001 to 9e13. The text scale's end, the notice and the number of limit lines in the picture
  were right. The tables, advice and exit code never changed. A top below a peak does as NOTES.md says.
- On 230 of them, closed in 30 s, the table's pressures were within 0.03 bar of the model's.
- Six times the cells, on 640 other runs that were recommended with no caution. No figure in the
  table was missed by over about 0.15 bar.
- A fall of about 0.19 across two steps, in the village. It gets no caution, as the owner settled, and
  six times the cells found a dip 0.02 bar lower.
- Odd values of BAR. Input that's cut short, is doubled, repeats a name, has a byte order mark, or is
  the program's own report. A full disk. `--svg` to a folder, and to a description through a link.
