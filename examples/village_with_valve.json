{
  "tank": { "water_level_m": 162, "outlet_height_m": 156 },
  "sections": [
    { "length_m": 900, "diameter_mm": 250, "end_height_m": 118,
      "wave_speed_m_s": 1150, "friction_factor": 0.018, "max_pressure_bar": 10 },
    { "length_m": 650, "diameter_mm": 250, "end_height_m": 136,
      "wave_speed_m_s": 1150, "friction_factor": 0.018, "max_pressure_bar": 10 },
    { "length_m": 1240, "diameter_mm": 200, "end_height_m": 84,
      "wave_speed_m_s": 1210, "friction_factor": 0.019, "max_pressure_bar": 11 }
  ],
  "flow_l_s": 42,
  "closing_times_s": [20, 30, 35, 60],
  "valve": {
    "curve": [
      { "open_percent": 10, "kv_m3_h": 130 },
      { "open_percent": 25, "kv_m3_h": 390 },
      { "open_percent": 50, "kv_m3_h": 1100 },
      { "open_percent": 75, "kv_m3_h": 3100 },
      { "open_percent": 100, "kv_m3_h": 5000 }
    ],
    "first_stage": { "time_s": 5, "to_open_percent": 10 }
  }
}
