import ./recipes { blue, sky, white }

fn supply(white_mg: Int = 50_000, blue_mg: Int = 50_000, min_dose_mg: Int = 10) -> Supply {
  Supply { min_dose_mg, remaining_mg: Map.of_pairs([("white", white_mg), ("blue", blue_mg)]) }
}

fn holding(white_mg: Int, blue_mg: Int, container_mg: Int = 20_000) -> Batch {
  var batch = Batch.new(sky(container_mg), 0)
  _ = batch.record_dose(white, white_mg)
  _ = batch.record_dose(blue, white_mg + blue_mg)
  batch
}

test "each target is approached in shrinking doses" {
  var batch = holding(0, 0), doses = List<Int>()
  while next_step(batch, supply()) is :dose(index, mg) {
    doses.push(mg)
    _ = batch.record_dose(index, batch.last_reading + mg)
  }

  expect doses[..8] == [4500, 2250, 1125, 562, 281, 141, 70, 35]
  expect doses[8..] == [500, 250, 125, 62, 31, 16, 10]
  expect next_step(batch, supply()) == :done
}

test "the tolerance includes both of its ends" {
  expect next_step(holding(8950, 1010), supply()) == :done
  expect next_step(holding(9050, 990), supply()) == :done
  expect next_step(holding(8949, 1000), supply()) == :dose(white, 25)
  expect next_step(holding(9000, 1011), supply()) == :overshot(blue)
}

test "a dose that the container or the canister can't take is not asked for" {
  expect next_step(holding(9000, 0), supply(blue_mg: 499))
    == :blocked(:low_canister("blue", 500, 499))
  expect next_step(holding(9050, 950, container_mg: 10_000), supply())
    == :blocked(:no_room(10_025, 10_000))
}

test "an overfull container isn't a finished batch" {
  expect next_step(holding(9001, 1000, container_mg: 10_000), supply())
    == :blocked(:no_room(10_001, 10_000))
}

test "a recipe may use all of the container and the canisters, and no more" {
  expect obstacle(holding(0, 0, container_mg: 10_000), supply(9000, 1000)) is none
  expect obstacle(holding(0, 0, container_mg: 9999), supply()) == :no_room(10_000, 9999)
  expect obstacle(holding(0, 0), supply(blue_mg: 999)) == :low_canister("blue", 1000, 999)
}

test "a recipe needs a canister for each pigment, and a dispenser that's fine enough" {
  expect obstacle(holding(0, 0), Supply { ..supply(), remaining_mg: Map() })
    == :no_canister("white")
  expect obstacle(holding(0, 0), supply(min_dose_mg: 11)) == :too_fine("blue", 10, 11)
}
