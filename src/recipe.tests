const blue = `{"pigment": "blue", "mg": 500, "tolerance_mg": 10}`

fn with_ingredients(ingredients: Str) -> Text {
  `{"name": "Sky", "container_mg": 900, "ingredients": [` + ingredients + "]\}"
}

fn refusal(ingredients: Str) -> Text {
  _ = parse(with_ingredients(ingredients)) catch e { return "{e}" }
  "accepted"
}

test "a recipe is read" {
  expect parse(with_ingredients(blue)) == Recipe {
    name: "Sky",
    container_mg: 900,
    ingredients: [Ingredient { pigment: "blue", mg: 500, tolerance_mg: 10 }],
  }
}

test "a recipe that makes no sense is refused, with the reason" {
  expect refusal("").contains("can't be empty")
  expect refusal("{blue}, {blue}").contains("can't repeat a pigment")
  expect refusal(blue.replace("blue", " ")).contains("can't be blank")
  expect refusal(blue.replace("10", "500")).contains("tolerance_mg must be less than mg")
  expect refusal(blue.replace("10", `10, "stir": true`)).contains("isn't allowed here")
  expect refusal(blue.replace("500", each("0", "-5", "500.5", "1000000001")))
    .contains("ingredients[0].mg")
}
