// Descriptions that several modules' tests share.

// A level pipe with no friction, whose answers can be worked out by hand. Water moves at 1 m/s
// under a head of 150 m, and a wave takes 1 s to pass along it.
pub const textbook_json = """
  \{
    "tank": \{ "water_level_m": 150, "outlet_height_m": 0 },
    "sections": [
      \{ "length_m": 1000, "diameter_mm": 200, "end_height_m": 0,
        "wave_speed_m_s": 1000, "friction_factor": 0, "max_pressure_bar": 20 }
    ],
    "flow_l_s": 31.41592654,
    "closing_times_s": [8, 0, 4]
  }
  """
