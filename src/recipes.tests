// Recipes for the tests.
import ./recipe { Ingredient, Recipe }

// Nine parts of white to one of blue.
pub fn sky(container_mg: Int = 20_000) -> Recipe {
  Recipe {
    name: "Sky",
    container_mg,
    ingredients: [
      Ingredient { pigment: "white", mg: 9000, tolerance_mg: 50 },
      Ingredient { pigment: "blue", mg: 1000, tolerance_mg: 10 },
    ],
  }
}

pub const white = 0
pub const blue = 1
