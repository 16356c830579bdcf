{
  "tank": { "water_level_m": 210, "outlet_height_m": 200 },
  "sections": [
    { "length_m": 320, "diameter_mm": 500, "end_height_m": 193.4,
      "wave_speed_m_s": 1050, "friction_factor": 0.016, "max_pressure_bar": 16 },
    { "length_m": 467, "diameter_mm": 450, "end_height_m": 194.7,
      "wave_speed_m_s": 1140, "friction_factor": 0.016, "max_pressure_bar": 16 },
    { "length_m": 387, "diameter_mm": 500, "end_height_m": 194.5,
      "wave_speed_m_s": 1070, "friction_factor": 0.016, "max_pressure_bar": 16 },
    { "length_m": 493, "diameter_mm": 500, "end_height_m": 192.3,
      "wave_speed_m_s": 1100, "friction_factor": 0.016, "max_pressure_bar": 16 },
    { "length_m": 502, "diameter_mm": 500, "end_height_m": 187.7,
      "wave_speed_m_s": 1140, "friction_factor": 0.016, "max_pressure_bar": 16 },
    { "length_m": 215, "diameter_mm": 500, "end_height_m": 185.2,
      "wave_speed_m_s": 1060, "friction_factor": 0.016, "max_pressure_bar": 16 },
    { "length_m": 169, "diameter_mm": 500, "end_height_m": 183.1,
      "wave_speed_m_s": 1150, "friction_factor": 0.016, "max_pressure_bar": 16 },
    { "length_m": 588, "diameter_mm": 400, "end_height_m": 175.4,
      "wave_speed_m_s": 1150, "friction_factor": 0.016, "max_pressure_bar": 16 },
    { "length_m": 332, "diameter_mm": 500, "end_height_m": 171.4,
      "wave_speed_m_s": 1090, "friction_factor": 0.016, "max_pressure_bar": 16 },
    { "length_m": 318, "diameter_mm": 450, "end_height_m": 168.2,
      "wave_speed_m_s": 1060, "friction_factor": 0.016, "max_pressure_bar": 16 },
    { "length_m": 648, "diameter_mm": 400, "end_height_m": 164.5,
      "wave_speed_m_s": 1120, "friction_factor": 0.016, "max_pressure_bar": 16 },
    { "length_m": 434, "diameter_mm": 500, "end_height_m": 164.3,
      "wave_speed_m_s": 1120, "friction_factor": 0.016, "max_pressure_bar": 16 },
    { "length_m": 587, "diameter_mm": 400, "end_height_m": 166.1,
      "wave_speed_m_s": 1100, "friction_factor": 0.016, "max_pressure_bar": 16 },
    { "length_m": 437, "diameter_mm": 400, "end_height_m": 168.0,
      "wave_speed_m_s": 1110, "friction_factor": 0.016, "max_pressure_bar": 16 },
    { "length_m": 507, "diameter_mm": 400, "end_height_m": 169.6,
      "wave_speed_m_s": 1050, "friction_factor": 0.016, "max_pressure_bar": 16 },
    { "length_m": 271, "diameter_mm": 450, "end_height_m": 169.7,
      "wave_speed_m_s": 1110, "friction_factor": 0.016, "max_pressure_bar": 16 },
    { "length_m": 506, "diameter_mm": 450, "end_height_m": 168.1,
      "wave_speed_m_s": 1060, "friction_factor": 0.016, "max_pressure_bar": 16 },
    { "length_m": 600, "diameter_mm": 400, "end_height_m": 163.2,
      "wave_speed_m_s": 1140, "friction_factor": 0.016, "max_pressure_bar": 16 },
    { "length_m": 458, "diameter_mm": 500, "end_height_m": 157.7,
      "wave_speed_m_s": 1050, "friction_factor": 0.016, "max_pressure_bar": 16 },
    { "length_m": 549, "diameter_mm": 450, "end_height_m": 150.4,
      "wave_speed_m_s": 1140, "friction_factor": 0.016, "max_pressure_bar": 16 },
    { "length_m": 521, "diameter_mm": 450, "end_height_m": 144.4,
      "wave_speed_m_s": 1130, "friction_factor": 0.016, "max_pressure_bar": 16 },
    { "length_m": 214, "diameter_mm": 450, "end_height_m": 142.5,
      "wave_speed_m_s": 1130, "friction_factor": 0.016, "max_pressure_bar": 16 },
    { "length_m": 556, "diameter_mm": 400, "end_height_m": 139.5,
      "wave_speed_m_s": 1050, "friction_factor": 0.016, "max_pressure_bar": 16 },
    { "length_m": 487, "diameter_mm": 450, "end_height_m": 139.3,
      "wave_speed_m_s": 1050, "friction_factor": 0.016, "max_pressure_bar": 16 },
    { "length_m": 353, "diameter_mm": 400, "end_height_m": 140.3,
      "air_vessel": { "volume_l": 6000, "air_l": 2500 },
      "wave_speed_m_s": 1060, "friction_factor": 0.016, "max_pressure_bar": 16 },
    { "length_m": 187, "diameter_mm": 500, "end_height_m": 141.0,
      "wave_speed_m_s": 1130, "friction_factor": 0.016, "max_pressure_bar": 16 },
    { "length_m": 599, "diameter_mm": 400, "end_height_m": 143.6,
      "wave_speed_m_s": 1080, "friction_factor": 0.016, "max_pressure_bar": 16 },
    { "length_m": 435, "diameter_mm": 450, "end_height_m": 144.6,
      "wave_speed_m_s": 1090, "friction_factor": 0.016, "max_pressure_bar": 16 },
    { "length_m": 540, "diameter_mm": 500, "end_height_m": 143.9,
      "wave_speed_m_s": 1090, "friction_factor": 0.016, "max_pressure_bar": 16 },
    { "length_m": 604, "diameter_mm": 400, "end_height_m": 139.7,
      "wave_speed_m_s": 1050, "friction_factor": 0.016, "max_pressure_bar": 16 },
    { "length_m": 538, "diameter_mm": 450, "end_height_m": 133.6,
      "wave_speed_m_s": 1100, "friction_factor": 0.016, "max_pressure_bar": 16 },
    { "length_m": 620, "diameter_mm": 450, "end_height_m": 125.4,
      "wave_speed_m_s": 1070, "friction_factor": 0.016, "max_pressure_bar": 16 },
    { "length_m": 399, "diameter_mm": 450, "end_height_m": 120.7,
      "wave_speed_m_s": 1110, "friction_factor": 0.016, "max_pressure_bar": 16 },
    { "length_m": 573, "diameter_mm": 450, "end_height_m": 115.9,
      "wave_speed_m_s": 1130, "friction_factor": 0.016, "max_pressure_bar": 16 },
    { "length_m": 422, "diameter_mm": 450, "end_height_m": 114.3,
      "wave_speed_m_s": 1150, "friction_factor": 0.016, "max_pressure_bar": 16 },
    { "length_m": 626, "diameter_mm": 500, "end_height_m": 114.9,
      "wave_speed_m_s": 1150, "friction_factor": 0.016, "max_pressure_bar": 16 },
    { "length_m": 604, "diameter_mm": 500, "end_height_m": 117.4,
      "wave_speed_m_s": 1060, "friction_factor": 0.016, "max_pressure_bar": 16 },
    { "length_m": 237, "diameter_mm": 500, "end_height_m": 118.3,
      "wave_speed_m_s": 1130, "friction_factor": 0.016, "max_pressure_bar": 16 },
    { "length_m": 262, "diameter_mm": 450, "end_height_m": 119.2,
      "wave_speed_m_s": 1110, "friction_factor": 0.016, "max_pressure_bar": 16 },
    { "length_m": 309, "diameter_mm": 500, "end_height_m": 119.7,
      "wave_speed_m_s": 1080, "friction_factor": 0.016, "max_pressure_bar": 16 },
    { "length_m": 637, "diameter_mm": 450, "end_height_m": 118.0,
      "wave_speed_m_s": 1110, "friction_factor": 0.016, "max_pressure_bar": 16 },
    { "length_m": 418, "diameter_mm": 450, "end_height_m": 114.8,
      "wave_speed_m_s": 1130, "friction_factor": 0.016, "max_pressure_bar": 16 },
    { "length_m": 502, "diameter_mm": 450, "end_height_m": 109.1,
      "wave_speed_m_s": 1130, "friction_factor": 0.016, "max_pressure_bar": 16 },
    { "length_m": 353, "diameter_mm": 450, "end_height_m": 104.5,
      "wave_speed_m_s": 1050, "friction_factor": 0.016, "max_pressure_bar": 16 },
    { "length_m": 451, "diameter_mm": 450, "end_height_m": 98.6,
      "wave_speed_m_s": 1140, "friction_factor": 0.016, "max_pressure_bar": 16 },
    { "length_m": 395, "diameter_mm": 450, "end_height_m": 94.3,
      "wave_speed_m_s": 1050, "friction_factor": 0.016, "max_pressure_bar": 16 },
    { "length_m": 378, "diameter_mm": 450, "end_height_m": 91.2,
      "wave_speed_m_s": 1140, "friction_factor": 0.016, "max_pressure_bar": 16 },
    { "length_m": 484, "diameter_mm": 500, "end_height_m": 89.3,
      "wave_speed_m_s": 1150, "friction_factor": 0.016, "max_pressure_bar": 16 },
    { "length_m": 484, "diameter_mm": 400, "end_height_m": 89.5,
      "wave_speed_m_s": 1050, "friction_factor": 0.016, "max_pressure_bar": 16 },
    { "length_m": 614, "diameter_mm": 500, "end_height_m": 91.7,
      "air_vessel": { "volume_l": 6000, "air_l": 2500 },
      "wave_speed_m_s": 1150, "friction_factor": 0.016, "max_pressure_bar": 16 }
  ],
  "flow_l_s": 150,
  "closing_times_s": [10, 20, 30, 45, 60, 90, 120, 180, 240, 300, 450, 600]
}
