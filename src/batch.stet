// The record of what is in the container. Only the scale adds to it, never the dispenser's word.
import bytes { Bytes }
import ./recipe { Ingredient, PositiveMg, Recipe, max_mg }

// What a scale can show. It's negative when a zeroed container is lifted off.
pub type Reading = Int where -max_mg <= it <= max_mg

// The most that two readings can differ by.
pub type Gain = Int where 0 <= it <= 2 * max_mg

// How many times the recipe a batch is. It's an exact ratio, so rounding never builds up.
pub data Factor { numerator: Gain, denominator: PositiveMg }

pub fn Factor.times(self, mg: PositiveMg) -> Int {
  claim result * @denominator <= mg * @numerator < (result + 1) * @denominator

  mg * @numerator / @denominator
}

pub data Portion { ingredient: Ingredient, target_mg: Int, poured_mg: Gain = 0 }

pub fn Portion.is_short(self) -> Bool {
  claim result == (@target_mg - @poured_mg > @ingredient.tolerance_mg)

  @poured_mg + @ingredient.tolerance_mg < @target_mg
}

pub fn Portion.is_over(self) -> Bool {
  claim result == (@poured_mg - @target_mg > @ingredient.tolerance_mg)

  @poured_mg - @ingredient.tolerance_mg > @target_mg
}

// What is still to be poured. A portion that's within its tolerance is left alone.
pub fn Portion.lacking_mg(self) -> Int {
  if @is_short() { @target_mg - @poured_mg } else { 0 }
}

pub type Batch {
  pub readonly container_mg: PositiveMg,
  pub readonly factor: Factor = Factor { numerator: 1, denominator: 1 },
  pub readonly portions: List<Portion>,
  pub readonly first_reading: Reading,
  pub readonly last_reading: Reading,
  // The part of the gain that belongs to no pigment. It's negative while the scale shows less than
  // has been poured, since pigment can't be taken back out.
  pub readonly unexplained_mg: Int = 0,
}
  // The recorded milligrams add up exactly to the measured gain.
  claim @portions.sum(portion => portion.poured_mg) + @unexplained_mg
    == @last_reading - @first_reading

  // The targets are always in the recipe's proportions, rounded down to whole milligrams.
  claim every portion in @portions { portion.target_mg == @factor.times(portion.ingredient.mg) }

pub Batch is Bytes

// Whether a batch has the recipe's container and ingredients, and aims for at least its amounts.
pub spec fn is_batch_of(batch: Batch, wanted: Recipe) -> Bool {
  batch.container_mg == wanted.container_mg
    and batch.portions.size == wanted.ingredients.size
    and every at, portion in batch.portions {
      portion.ingredient == wanted.ingredients[at] and portion.target_mg >= portion.ingredient.mg
    }
}

pub fn Batch.new(wanted: Recipe, reading: Reading) -> Batch {
  claim result.first_reading == reading and result.last_reading == reading
  claim is_batch_of(result, wanted) and result.unexplained_mg == 0
  claim every portion in result.portions {
    portion.target_mg == portion.ingredient.mg and portion.poured_mg == 0
  }

  Batch {
    container_mg: wanted.container_mg,
    portions: wanted.ingredients.map(ingredient => Portion {
      ingredient,
      target_mg: ingredient.mg,
    }),
    first_reading: reading,
    last_reading: reading,
  }
}

pub fn Batch.gain_mg(self) -> Int { @last_reading - @first_reading }

pub fn Batch.poured_mg(self) -> Int { @portions.sum(portion => portion.poured_mg) }

pub fn Batch.target_mg(self) -> Int { @portions.sum(portion => portion.target_mg) }

pub fn Batch.room_mg(self) -> Int { @container_mg - @poured_mg() }

// How far a reading is above what has been poured. It's negative for a dip.
pub fn Batch.excess_mg(self, reading: Reading) -> Int { reading - @first_reading - @poured_mg() }

// Records the settled reading that followed a dose, and returns what the dose poured. A dip is made
// up before any more is credited, so a flickering scale can't add pigment that isn't there.
pub fn Batch.record_dose(edit self, index: Size, reading: Reading) -> Gain {
  require index < @portions.size
  claim @last_reading == reading and @first_reading == old @first_reading
  claim result == max(reading - old @last_reading + old @unexplained_mg, 0)
  claim @unexplained_mg <= 0 and (result == 0 or @unexplained_mg == 0)

  // Only the pigment that was dosed is credited.
  claim is_credited(@portions, old @portions, index, result)

  excess = @excess_mg(reading)
  poured = max(excess, 0)
  @portions[index].poured_mg += poured
  @unexplained_mg = excess - poured
  @last_reading = reading
  poured
}

// Whether the portion at `index` has gained `mg` since `earlier`, and nothing else has changed.
pub spec fn is_credited(portions: [Portion], earlier: [Portion], index: Int, mg: Int) -> Bool {
  portions.size == earlier.size and every at, portion in portions {
    portion.ingredient == earlier[at].ingredient
      and portion.target_mg == earlier[at].target_mg
      and portion.poured_mg == earlier[at].poured_mg + if at == index { mg } else { 0 }
  }
}

// Records a settled reading whose gain can't be put down to any one pigment.
pub fn Batch.record_unexplained(edit self, reading: Reading) {
  claim @last_reading == reading and @first_reading == old @first_reading
  claim @portions == old @portions

  @unexplained_mg += reading - @last_reading
  @last_reading = reading
}

// The same paint, with new targets.
pub fn Batch.rescaled(self, factor: Factor) -> Batch {
  claim result.factor == factor and has_same_contents(result, self)

  portions =
    @portions.map(portion => Portion { ..portion, target_mg: factor.times(portion.ingredient.mg) })
  Batch { ..self, factor, portions }
}

pub fn Batch.with_container(self, container_mg: PositiveMg) -> Batch {
  Batch { ..self, container_mg }
}

// Whether a batch has the container and the ingredients that it had, and no lower targets.
pub spec fn continues(batch: Batch, earlier: Batch) -> Bool {
  batch.container_mg == earlier.container_mg
    and batch.portions.size == earlier.portions.size
    and every at, portion in batch.portions {
      portion.ingredient == earlier.portions[at].ingredient
        and portion.target_mg >= earlier.portions[at].target_mg
    }
}

// Whether two batches differ only in their targets.
pub spec fn has_same_contents(a: Batch, b: Batch) -> Bool {
  a.container_mg == b.container_mg
    and a.first_reading == b.first_reading
    and a.last_reading == b.last_reading
    and a.unexplained_mg == b.unexplained_mg
    and a.portions.size == b.portions.size
    and every at, portion in a.portions {
      portion.ingredient == b.portions[at].ingredient
        and portion.poured_mg == b.portions[at].poured_mg
    }
}
