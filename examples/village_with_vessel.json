{
  "tank": { "water_level_m": 162, "outlet_height_m": 156 },
  "sections": [
    { "length_m": 900, "diameter_mm": 250, "end_height_m": 118,
      "wave_speed_m_s": 1150, "friction_factor": 0.018, "max_pressure_bar": 10 },
    { "length_m": 650, "diameter_mm": 250, "end_height_m": 136,
      "wave_speed_m_s": 1150, "friction_factor": 0.018, "max_pressure_bar": 10 },
    { "length_m": 1240, "diameter_mm": 200, "end_height_m": 84,
      "wave_speed_m_s": 1210, "friction_factor": 0.019, "max_pressure_bar": 11,
      "air_vessel": { "volume_l": 3000, "air_l": 1600 } }
  ],
  "flow_l_s": 42,
  "closing_times_s": [2, 5, 10]
}
