// A recipe, as the lab writes it in a JSON file.
import json { Json }

// A tonne. Up to here, one weight times another fits in an Int, as enlarging a batch needs.
pub const max_mg = 1_000_000_000

pub type Mg = Int where 0 <= it <= max_mg
pub type PositiveMg = Int where 1 <= it <= max_mg

pub type Name = Text where not it.is_blank(), "can't be blank"

pub data Ingredient { pigment: Name, mg: PositiveMg, tolerance_mg: PositiveMg }
  where tolerance_mg < mg, "tolerance_mg must be less than mg"

pub type Ingredients = List<Ingredient>
  where not it.is_empty(), "can't be empty", has_distinct_pigments(it), "can't repeat a pigment"

// `container_mg` is how much paint the container can hold.
pub data Recipe { name: Name, container_mg: PositiveMg, ingredients: Ingredients }

pub Recipe is Json

fn has_distinct_pigments(ingredients: [Ingredient]) -> Bool {
  Set.of(ingredients.map(ingredient => ingredient.pigment)).size == ingredients.size
}

pub fn Recipe.total_mg(self) -> Int { @ingredients.sum(ingredient => ingredient.mg) }

// Returns the first ingredient whose tolerance is below the scale's noise.
pub fn Recipe.first_finer_than(self, noise_mg: Mg) -> Ingredient? {
  claim (result is none) == every ingredient in @ingredients { ingredient.tolerance_mg >= noise_mg }

  @ingredients.first_where(ingredient => ingredient.tolerance_mg < noise_mg)
}

// An unknown field is refused, since it may be an instruction that we would ignore.
pub fn parse(contents: [u8]) -> Recipe { json.decode_strict<Recipe>(contents) }
