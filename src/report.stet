// The words that the user sees.
import unicode
import ./batch { Batch }
import ./mixing
import ./plan { Obstacle }
import ./recipe { Ingredient, Mg, Recipe }
import ./recorder { Problem }
import ./stops { Refusal, Stop, Trouble }

// The actual recipe, beside the one that was asked for.
pub fn contents(batch: Batch) -> Text {
  var rows: List<List<Text>> = [["pigment", "recipe mg", "target mg", "poured mg", "off by"]]
  for portion in batch.portions {
    ingredient = portion.ingredient
    rows.push(row(ingredient.pigment, ingredient.mg, portion.target_mg, portion.poured_mg))
  }

  if batch.unexplained_mg != 0 { rows.push(["unexplained", "", "", "{batch.unexplained_mg}"]) }

  recipe_mg = batch.portions.sum(portion => portion.ingredient.mg)
  rows.push(row("total", recipe_mg, batch.target_mg(), batch.gain_mg()))
  unicode.format_table(rows, [:left, :right, :right, :right, :right])
}

fn row(name: Str, recipe_mg: Int, target_mg: Int, poured_mg: Int) -> List<Text> {
  off_mg = poured_mg - target_mg
  sign = if off_mg > 0 { "+" } else { "" }
  [name, "{recipe_mg}", "{target_mg}", "{poured_mg}", "{sign}{off_mg}"]
}

pub fn stop(reason: Stop) -> Text {
  match reason {
    :blocked(found) => "the batch can't be saved: {obstacle(found)}"
    :beyond_rescue(portion, found) => {
      overshoot =
        "{portion.ingredient.pigment} overshot by {portion.poured_mg - portion.target_mg} mg"
      "the batch can't be saved: {overshoot}, and to make up for that {obstacle(found)}"
    }
    :stalled(pigment, last_reply) => {
      ending = match last_reply {
        :finished => "though the dispenser says that the last one was done"
        :unanswered(why) => "and the last went unanswered ({why})"
      }

      "{mixing.max_dry_doses} doses of {pigment} in a row poured nothing, {ending}"
    }
    :unweighed(pigment, mg, found) => "a dose of {mg} mg of {pigment} couldn't be weighed, and isn't in the record: {trouble(found)}"
    :weight_fell(mg) => "the weight fell by {mg} mg, so the container was moved or has spilled"
    :stray_pour(dosed, other) =>
      "{other} was poured during a dose of {dosed}, and the scale can't tell them apart"
    :totals_differ(pigment, tally) => {
      credit = "the scale credits {tally.credited_mg} mg to {pigment}"
      advice = "if the dispenser only estimates its levels, use --scale-only"
      "{credit}, but its canister fell by {tally.fallen_mg} mg ({advice})"
    }
    :canister_changed(pigment) => {
      change = "the canister of {pigment} was refilled or removed while its dose was open"
      "{change}, so it can't bear the scale out (to go by the scale alone, use --scale-only)"
    }
    :unconfirmed(found) => "the run was held up, and then couldn't weigh again: {trouble(found)}"
    :disturbed(mg, earlier_mg) => {
      change = "the weight went from {earlier_mg} mg to {mg} mg while the run was held up"
      "{change}, so the container was moved or disturbed"
    }
    :interrupted => trouble(:interrupted)
    :unsaved(e) if e.may_be_partly_done => "can't write the record: {e} (it may not be as it was)"
    :unsaved(e) => "can't write the record: {e}"
  }
}

pub fn refusal(reason: Refusal) -> Text {
  match reason {
    :no_reading(found) => trouble(found)
    :not_empty(mg) => "the scale shows {mg} mg, so put an empty container on it and zero it"
    :impossible(found) => obstacle(found)
    :weight_changed(mg, saved_mg) =>
      "the scale shows {mg} mg, but the batch was saved at {saved_mg} mg"
  }
}

pub fn unseen_tolerance(ingredient: Ingredient, noise_mg: Mg) -> Text {
  tolerance = "{ingredient.pigment} has a tolerance of {ingredient.tolerance_mg} mg"
  "{tolerance}, which the scale can't see with a --noise of {noise_mg} mg"
}

pub fn oversized(wanted: Recipe) -> Text {
  "the recipe adds up to {wanted.total_mg()} mg, but its container_mg is {wanted.container_mg}"
}

pub fn record_problem(found: Problem, file: Str) -> Text {
  match found {
    :unnamed => "--resume needs --record FILE"
    :exists => "{file} already exists, so give --resume to go on with it, or name another file"
    :unreadable(e) => "can't read the record: {e}"
    :damaged => "{file} is damaged, or isn't the record of a batch"
    :other_recipe => "{file} is the record of a recipe with another name or other ingredients"
    :smaller_container(saved_mg) => "{file} has a container_mg of {saved_mg}, which can't shrink"
  }
}

fn obstacle(found: Obstacle) -> Text {
  match found {
    :no_room(total_mg, container_mg) =>
      "the batch takes {total_mg} mg, but the container holds {container_mg} mg"
    :no_canister(pigment) => "the dispenser has no canister of {pigment}"
    :low_canister(pigment, needed_mg, remaining_mg) =>
      "it takes {needed_mg} mg of {pigment}, but the dispenser has {remaining_mg} mg left"
    :too_fine(pigment, tolerance_mg, min_dose_mg) =>
      "{pigment} has a tolerance of {tolerance_mg} mg, but the smallest dose is {min_dose_mg} mg"
  }
}

fn trouble(found: Trouble) -> Text {
  match found {
    :dispenser_failed(reason) => "can't read the dispenser: {reason}"
    :scale_failed(reason) => "can't read the scale: {reason}"
    :still_pouring => "the dispenser stays busy"
    :still_moving => "the scale doesn't settle"
    :dispenser_failed_too(other, reason) =>
      "{trouble(other)}, and at times the run {trouble(:dispenser_failed(reason))}"
    :interrupted => "the run was interrupted"
  }
}
