test "water is rounded to the nearest millimeter, with halves to even" {
  expect water_mm(0.5, 900) == 4 and water_mm(1.5, 900) == 14
  expect water_mm(-0.5, 900) == -4 and water_mm(-1.5, 900) == -14
  expect water_mm(50.1, 1) == 1 and water_mm(50, 1) == 0 and water_mm(100_000, 1000) == 1_000_000
}
