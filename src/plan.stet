// Decides what to do next with a batch. Nothing here talks to a device.
import ./batch { Batch, Factor, Portion, has_same_contents }
import ./recipe { Mg, PositiveMg }

// What the dispenser can pour. `remaining_mg` has an entry for each canister.
pub data Supply { min_dose_mg: PositiveMg, remaining_mg: Map<Text, Mg> }

// Why a batch can't be finished.
pub type Obstacle =
  | no_room(total_mg: Int, container_mg: Int)
  | no_canister(pigment: Text)
  | low_canister(pigment: Text, needed_mg: Int, remaining_mg: Int)
  | too_fine(pigment: Text, tolerance_mg: Int, min_dose_mg: Int)

// A pigment that lacks this many times its tolerance, or less, is asked for the rest in one dose.
pub type Finish = Int where 1 <= it <= 1000

pub type Step = dose(index: Size, mg: PositiveMg) | overshot(index: Size) | blocked(Obstacle) | done

// Whether the container and the canisters allow every short pigment to be brought to its target.
pub spec fn fits(batch: Batch, supply: Supply) -> Bool {
  batch.portions.sum(portion => portion.poured_mg) + batch.portions.sum(portion => lack(portion))
      <= batch.container_mg
    and every portion in batch.portions { is_supplied(portion, supply) }
}

spec fn lack(portion: Portion) -> Int {
  gap = portion.target_mg - portion.poured_mg
  if gap > portion.ingredient.tolerance_mg { gap } else { 0 }
}

spec fn is_supplied(portion: Portion, supply: Supply) -> Bool {
  lack(portion) == 0
    or (portion.ingredient.tolerance_mg >= supply.min_dose_mg
      and supply.remaining_mg.get(portion.ingredient.pigment) is some(left)
      and lack(portion) <= left)
}

// Whether the pigment still lacks this much, and the container and the canister allow it.
pub spec fn is_safe_dose(batch: Batch, supply: Supply, index: Int, mg: Int) -> Bool {
  0 <= index < batch.portions.size
    and mg >= supply.min_dose_mg
    and batch.portions[index].poured_mg + mg <= batch.portions[index].target_mg
    and batch.portions.sum(portion => portion.poured_mg) + mg <= batch.container_mg
    and supply.remaining_mg.get(batch.portions[index].ingredient.pigment) is some(left)
    and mg <= left
}

pub spec fn is_mixed(batch: Batch) -> Bool {
  batch.portions.sum(portion => portion.poured_mg) <= batch.container_mg
    and every portion in batch.portions {
      tolerance = portion.ingredient.tolerance_mg
      portion.target_mg - tolerance <= portion.poured_mg <= portion.target_mg + tolerance
    }
}

// The harm would be paint of the wrong color. Whatever its targets became, a mixed batch has no two
// pigments out of the recipe's ratio by more than their tolerances, and a milligram of rounding.
pub proof fn mixed_paint_has_the_right_color(batch: Batch, a: Size, b: Size) {
  require is_mixed(batch) and a < batch.portions.size and b < batch.portions.size
  claim is_in_ratio(batch.portions[a], batch.portions[b])
}

spec fn is_in_ratio(a: Portion, b: Portion) -> Bool {
  (a.poured_mg - a.ingredient.tolerance_mg) * b.ingredient.mg
    < (b.poured_mg + b.ingredient.tolerance_mg + 1) * a.ingredient.mg
}

// Returns what would keep the batch from reaching its targets, even if every dose were exact.
pub fn obstacle(batch: Batch, supply: Supply) -> Obstacle? {
  claim (result is none) == fits(batch, supply)

  total_mg = batch.poured_mg() + batch.portions.sum(portion => portion.lacking_mg())
  if total_mg > batch.container_mg { return :no_room(total_mg, batch.container_mg) }

  for portion in batch.portions {
    if not portion.is_short() { continue }
    if supply_obstacle(portion, portion.lacking_mg(), supply) is some(found) { return found }
  }

  none
}

fn supply_obstacle(portion: Portion, needed_mg: Int, supply: Supply) -> Obstacle? {
  pigment = portion.ingredient.pigment
  remaining_mg = supply.remaining_mg.get(pigment) else return :no_canister(pigment)
  if remaining_mg < needed_mg { return :low_canister(pigment, needed_mg, remaining_mg) }

  // Otherwise the pigment could be left short by less than the dispenser can pour.
  tolerance_mg = portion.ingredient.tolerance_mg
  if tolerance_mg < supply.min_dose_mg {
    return :too_fine(pigment, tolerance_mg, supply.min_dose_mg)
  }

  none
}

// Whether this is the first pigment that's short.
spec fn is_next(batch: Batch, index: Int) -> Bool {
  0 <= index < batch.portions.size
    and lack(batch.portions[index]) > 0
    and every at in 0..index { lack(batch.portions[at]) == 0 }
}

spec fn is_finished_by(portion: Portion, mg: Int) -> Bool {
  (portion.poured_mg + mg - portion.target_mg).abs() <= portion.ingredient.tolerance_mg
}

// What a dose asks for if it fits: all that's lacking once that's little enough, and otherwise
// half.
spec fn preferred_mg(portion: Portion, supply: Supply, finish: Int) -> Int {
  if lack(portion) <= finish * portion.ingredient.tolerance_mg {
    lack(portion)
  } else {
    max(lack(portion) / 2, supply.min_dose_mg)
  }
}

// Pigments are poured in the recipe's order.
pub fn next_step(batch: Batch, supply: Supply, finish: Finish) -> Step {
  claim (result is :done) == is_mixed(batch)
  claim if result is :dose(index, mg) { is_safe_dose(batch, supply, index, mg) }
  claim if result is :dose(index, _) {
    batch.portions[index].is_short() and not batch.portions.any(portion => portion.is_over())
  }

  // It's for the first pigment that's short, and for the preferred amount, if it can be. If that
  // doesn't fit, it's a smaller dose that finishes the pigment.
  claim if result is :dose(index, _) { is_next(batch, index) }
  claim if result is :dose(index, mg) {
    full_mg = preferred_mg(batch.portions[index], supply, finish)
    if is_safe_dose(batch, supply, index, full_mg) {
      mg == full_mg
    } else {
      mg < full_mg and is_finished_by(batch.portions[index], mg)
    }
  }

  // With a `finish` of 1, it always prefers half.
  claim if finish == 1 and result is :dose(index, _) {
    preferred_mg(batch.portions[index], supply, finish)
      == max(lack(batch.portions[index]) / 2, supply.min_dose_mg)
  }

  claim if result is :overshot(index) {
    index < batch.portions.size and batch.portions[index].is_over()
  }

  // It doesn't give up on a batch that fits.
  claim if fits(batch, supply) { result is not :blocked(_) }

  // The harm would be good paint thrown away. It doesn't stop for want of room or pigment while
  // there's any dose that would finish the pigment whose turn it is.
  claim if result is :blocked(found) and found is not :too_fine(_, _, _) {
    every index: Int, mg: Int {
      not (is_safe_dose(batch, supply, index, mg)
        and is_next(batch, index)
        and is_finished_by(batch.portions[index], mg))
    }
  }

  if batch.room_mg() < 0 {
    return :blocked(:no_room(batch.poured_mg(), batch.container_mg))
  }

  if batch.portions.find_where(portion => portion.is_over()) is some(index) {
    return :overshot(index)
  }

  index = batch.portions.find_where(portion => portion.is_short()) else return :done
  portion = batch.portions[index]
  mg = dose_size(portion, batch.room_mg(), supply, finish)
  if supply_obstacle(portion, mg, supply) is some(found) { return :blocked(found) }
  if mg > batch.room_mg() {
    return :blocked(:no_room(batch.poured_mg() + mg, batch.container_mg))
  }

  :dose(index, mg)
}

// Half of what's lacking, so that even a dose that comes out double doesn't pass the target, or all
// of it once the target is close. Without the room or the pigment for that, it's the least that
// reaches the tolerance, which may still fit.
fn dose_size(portion: Portion, room_mg: Int, supply: Supply, finish: Finish) -> Int {
  lacking_mg = portion.lacking_mg()
  is_close = lacking_mg <= finish * portion.ingredient.tolerance_mg
  mg = if is_close { lacking_mg } else { max(lacking_mg / 2, supply.min_dose_mg) }
  if mg <= room_mg and supply_obstacle(portion, mg, supply) is none { return mg }
  max(lacking_mg - portion.ingredient.tolerance_mg, supply.min_dose_mg)
}

// Enlarges the batch around a pigment that overshot. If there isn't room or pigment to make that
// one exact, it's left at the top of its tolerance. Fails with what stands in the way of that.
pub fn rescue(batch: Batch, supply: Supply, index: Size) -> Batch fails Obstacle {
  require index < batch.portions.size and batch.portions[index].is_over()
  claim if succeeds { fits(result, supply) and has_same_contents(result, batch) }

  // It cures the overshoot, and lowers no target, which could put another pigment over.
  claim if succeeds {
    not result.portions[index].is_over() and not result.portions[index].is_short()
  }

  claim if succeeds {
    every at, portion in result.portions { portion.target_mg >= batch.portions[at].target_mg }
  }

  // It only gives up if the smallest enlargement doesn't fit.
  claim if fails {
    not fits(batch.rescaled(smallest_factor(batch.portions[index])), supply)
  }

  portion = batch.portions[index]
  exact =
    batch.rescaled(Factor { numerator: portion.poured_mg, denominator: portion.ingredient.mg })
  proof targets_grow(batch, index, exact)
  if obstacle(exact, supply) is none { return exact }

  smallest = batch.rescaled(smallest_factor(portion))
  proof targets_grow(batch, index, smallest)
  if obstacle(smallest, supply) is some(found) { fail found }
  smallest
}

fn smallest_factor(portion: Portion) -> Factor {
  require portion.poured_mg > portion.ingredient.tolerance_mg
  claim result.numerator * portion.ingredient.mg
    == (portion.poured_mg - portion.ingredient.tolerance_mg) * result.denominator

  ingredient = portion.ingredient
  Factor { numerator: portion.poured_mg - ingredient.tolerance_mg, denominator: ingredient.mg }
}

// If one target grows then the factor did, and so no other target shrinks.
proof fn targets_grow(batch: Batch, index: Size, larger: Batch) {
  require has_same_contents(larger, batch) and index < batch.portions.size
  require larger.portions[index].target_mg > batch.portions[index].target_mg
  claim every at, portion in larger.portions { portion.target_mg >= batch.portions[at].target_mg }

  prove every at in 0..batch.portions.size {
    larger.portions[at].target_mg >= batch.portions[at].target_mg
  } by {
    factors_keep_their_order(
      batch.factor,
      larger.factor,
      batch.portions[index].ingredient.mg,
      batch.portions[at].ingredient.mg,
    )
  }
}

proof fn factors_keep_their_order(a: Factor, b: Factor, grown_mg: PositiveMg, mg: PositiveMg) {
  require b.times(grown_mg) > a.times(grown_mg)
  claim b.times(mg) >= a.times(mg)
}
