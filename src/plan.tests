import ./recipes { blue, sky, white }

fn supply(white_mg: Int = 50_000, blue_mg: Int = 50_000, min_dose_mg: Int = 10) -> Supply {
  Supply { min_dose_mg, remaining_mg: Map.of_pairs([("white", white_mg), ("blue", blue_mg)]) }
}

fn holding(white_mg: Int, blue_mg: Int, container_mg: Int = 20_000) -> Batch {
  var batch = Batch.new(sky(container_mg), 0)
  _ = batch.record_dose(white, white_mg)
  _ = batch.record_dose(blue, white_mg + blue_mg)
  batch
}

test "each target is approached in shrinking doses" {
  var batch = holding(0, 0), doses = List<Int>()
  while next_step(batch, supply(), 1) is :dose(index, mg) {
    doses.push(mg)
    _ = batch.record_dose(index, batch.last_reading + mg)
  }

  expect doses[..8] == [4500, 2250, 1125, 562, 281, 141, 70, 35]
  expect doses[8..] == [500, 250, 125, 62, 31, 16, 10]
  expect next_step(batch, supply(), 1) == :done
}

test "the tolerance includes both of its ends" {
  expect next_step(holding(8950, 1010), supply(), 1) == :done
  expect next_step(holding(9050, 990), supply(), 1) == :done
  expect next_step(holding(8949, 1000), supply(), 1) == :dose(white, 25)
  expect next_step(holding(9000, 1011), supply(), 1) == :overshot(blue)
}

test "a dose that the container or the canister can't take is not asked for" {
  expect next_step(holding(9000, 0), supply(blue_mg: 499), 1)
    == :blocked(:low_canister("blue", 990, 499))
  expect next_step(holding(9050, 950, container_mg: 10_000), supply(), 1)
    == :blocked(:no_room(10_040, 10_000))
}

test "if half doesn't fit, the least dose that reaches the tolerance is asked for" {
  expect next_step(holding(8920, 0), supply(white_mg: 40), 1) == :dose(white, 40)
  expect next_step(holding(8920, 0), supply(white_mg: each(30, 39)), 1) == :dose(white, 30)
  expect next_step(holding(8920, 0), supply(white_mg: 29), 1)
    == :blocked(:low_canister("white", 30, 29))
  expect next_step(holding(8949, 0), supply(white_mg: 10), 1) == :dose(white, 10)
  expect next_step(holding(8949, 0), supply(white_mg: 9), 1)
    == :blocked(:low_canister("white", 10, 9))
}

test "an overfull container isn't a finished batch" {
  expect next_step(holding(9001, 1000, container_mg: 10_000), supply(), 1)
    == :blocked(:no_room(10_001, 10_000))
}

test "a recipe may use all of the container and the canisters, and no more" {
  expect obstacle(holding(0, 0, container_mg: 10_000), supply(9000, 1000)) is none
  expect obstacle(holding(0, 0, container_mg: 9999), supply()) == :no_room(10_000, 9999)
  expect obstacle(holding(0, 0), supply(blue_mg: 999)) == :low_canister("blue", 1000, 999)
}

test "a recipe needs a canister for each pigment, and a dispenser that's fine enough" {
  expect obstacle(holding(0, 0), Supply { ..supply(), remaining_mg: Map() })
    == :no_canister("white")
  expect obstacle(holding(0, 0), supply(min_dose_mg: 11)) == :too_fine("blue", 10, 11)
}

// ## Finishing doses

test "a pigment that lacks so many of its own tolerances, or less, is asked for the rest" {
  expect next_step(holding(8499, 0), supply(), 10) == :dose(white, 250)
  expect next_step(holding(8500, 0), supply(), 10) == :dose(white, 500)
  expect next_step(holding(8949, 0), supply(), 10) == :dose(white, 51)
  expect next_step(holding(8950, 899), supply(), 10) == :dose(blue, 50)
  expect next_step(holding(8950, 900), supply(), 10) == :dose(blue, 100)
  expect next_step(holding(8950, 990), supply(), 10) == :done
}

test "if the rest doesn't fit, the least dose that reaches the tolerance is asked for" {
  expect next_step(holding(8500, 0), supply(white_mg: 500), 10) == :dose(white, 500)
  expect next_step(holding(8500, 0), supply(white_mg: each(450, 499)), 10) == :dose(white, 450)
  expect next_step(holding(8500, 0), supply(white_mg: 449), 10)
    == :blocked(:low_canister("white", 450, 449))

  expect next_step(holding(9000, 900, 10_000), supply(), 10) == :dose(blue, 100)
  expect next_step(holding(each(9001, 9010), 900, 10_000), supply(), 10) == :dose(blue, 90)
  expect next_step(holding(9011, 900, 10_000), supply(), 10) == :blocked(:no_room(10_001, 10_000))
}

test "the rest isn't asked for if it's less than the smallest dose" {
  expect next_step(holding(9000, 989), supply(min_dose_mg: 12), 10)
    == :blocked(:too_fine("blue", 10, 12))
}

// ## Rescues

fn targets(batch: Batch) -> List<Int> { batch.portions.map(portion => portion.target_mg) }

test "a rescue makes the overshoot exact, and enlarges the others to match" {
  rescued = rescue(holding(9000, 1200), supply(), blue)
  expect targets(rescued) == [10_800, 1200]
  expect next_step(rescued, supply(), 1) == :dose(white, 900)
}

test "a rescue falls back on the tolerance, and then gives up, as the room runs out" {
  expect targets(rescue(holding(9000, 1200, 12_000), supply(), blue)) == [10_800, 1200]
  expect targets(rescue(holding(9000, 1200, 11_999), supply(), blue)) == [10_710, 1190]
  expect targets(rescue(holding(9000, 1200, 11_910), supply(), blue)) == [10_710, 1190]
  expect rescue(holding(9000, 1200, 11_909), supply(), blue) fails :no_room(11_910, 11_909)
}

test "a rescue falls back on the tolerance, and then gives up, as the pigment runs out" {
  batch = holding(9000, 1200)
  expect targets(rescue(batch, supply(1800, 0), blue)) == [10_800, 1200]
  expect targets(rescue(batch, supply(1710, 0), blue)) == [10_710, 1190]
  expect rescue(batch, supply(1709, 0), blue) fails :low_canister("white", 1710, 1709)
}

test "a second rescue is worked out from the recipe, and not from rounded targets" {
  var batch = rescue(holding(9100, 0), supply(), white)
  expect targets(batch) == [9100, 1011]

  _ = batch.record_dose(blue, 9100 + 2000)
  expect targets(rescue(batch, supply(), blue)) == [18_000, 2000]
}

test "the largest overshoot of the smallest ingredient is refused without overflowing" {
  ingredients: List<recipe.Ingredient> = [
    recipe.Ingredient { pigment: "white", mg: 999_999_998, tolerance_mg: 1 },
    recipe.Ingredient { pigment: "blue", mg: 2, tolerance_mg: 1 },
  ]
  var batch = Batch.new(recipe.Recipe { name: "Vat", container_mg: 1_000_000_000, ingredients }, 0)
  _ = batch.record_dose(blue, 1_000_000_000)
  expect rescue(batch, supply(), blue) fails :no_room(_, _)
}

type Stock = Int where 0 <= it <= 20_000

test "with exact doses, a rescue that was accepted is finished" (
  white_left: Stock,
  blue_left: Stock,
  overshoot: Stock,
  is_blue: Bool,
  finish: Finish,
) {
  var batch = if is_blue {
    holding(8990, 1011 + overshoot / 10)
  } else {
    holding(9051 + overshoot / 2, 0)
  }

  var left = supply(white_left, blue_left)
  batch = rescue(batch, left, if is_blue { blue } else { white }) catch _ { return }
  while next_step(batch, left, finish) is :dose(index, mg) {
    _ = batch.record_dose(index, batch.last_reading + mg)
    left.remaining_mg.get_or_insert(batch.portions[index].ingredient.pigment, 0) -= mg
  }

  expect next_step(batch, left, finish) == :done
}
