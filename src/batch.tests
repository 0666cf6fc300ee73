import ./recipes { blue, sky, white }

fn Batch.amounts(self) -> List<Int> { @portions.map(portion => Int(portion.poured_mg)) }

test "each gain is credited to the pigment that was dosed" {
  var batch = Batch.new(sky(), 2)
  expect batch.record_dose(white, 4002) == 4000
  expect batch.record_dose(blue, 4502) == 500
  expect batch.record_dose(white, 4502) == 0
  expect batch.record_dose(white, 6502) == 2000
  expect batch.amounts() == [6000, 500] and batch.gain_mg() == 6500
}

test "a flickering scale adds no pigment" {
  var batch = Batch.new(sky(), 0)
  _ = batch.record_dose(white, 100)
  for reading in [99, 100, 98, 100, 99] { expect batch.record_dose(blue, reading) == 0 }
  expect batch.amounts() == [100, 0] and batch.unexplained_mg == -1

  expect batch.record_dose(blue, 150) == 50
  expect batch.unexplained_mg == 0
}

test "the pigments add up to the highest reading" (first: Reading, doses: List<(Bool, Reading)>) {
  var batch = Batch.new(sky(), first), highest = first
  for (is_blue, reading) in doses {
    _ = batch.record_dose(if is_blue { blue } else { white }, reading)
    highest = max(highest, reading)
    expect batch.amounts().sum() == highest - first
    expect batch.unexplained_mg == reading - highest
  }
}
