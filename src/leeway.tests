import ./tiling { columns }

test "a contrast counts every joint, and is relative to the middle" {
  var media = List.filled(columns + 1, Medium { scale: 2.0, impedance: 100.0 })
  media[0] = Medium { scale: 6.0, impedance: 60.0 }
  media[columns] = Medium { scale: 1.0, impedance: 150.0 }
  expect Contrast(media)
    == Contrast { reflected: 40.0 / 160.0 + 50.0 / 250.0, scale: 3.0, impedance: 1.5, widest: 0.6 }
}

test "there's no telling if the joints reflect half of a wave, or anything is NaN" {
  even = Contrast { reflected: 0.0, scale: 1.0, impedance: 1.0, widest: 1.0 }
  expect Leeway(even).spread(0.0, 0.0) == 0.0
  contrast = each(
    Contrast { ..even, reflected: 0.5 },
    Contrast { ..even, reflected: F64.nan() },
    Contrast { ..even, scale: F64.nan() },
    Contrast { ..even, impedance: F64.nan() },
  )

  expect Leeway(contrast).spread(0.0, 0.0).is_nan()
}

// These go past the proof's ranges, to the scales of a pipe with no friction.
test "a spread is enough at any scale, up to the most that's allowed" {
  (reflected, scale) = (each(0.0, 0.2, 0.49999), each(1.0, 3.0, 1e54))
  leeway = Leeway(Contrast { reflected, scale, impedance: 1.5, widest: 1.0 })
  for power in 0..900 {
    size = (0.8).powi(power)
    for (width, gap) in [(size, 0.0), (0.0, size), (size, size.sqrt() / 10.0)] {
      spread = leeway.spread(width, gap)
      if spread.is_nan() { continue }
      by_friction = 12.0 * scale * (4.0 * (1.5 * gap).powi(2) + 9.0 * spread * spread)
      expect width + 2.0 * reflected * spread + by_friction <= spread * (1.0 + 1e-12)
    }
  }
}
