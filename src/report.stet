// The words that the user sees.
import ./mixing { Refusal }
import ./plan { Obstacle }
import ./rig { Trouble }

pub fn refusal(reason: Refusal) -> Text {
  match reason {
    :no_reading(found) => trouble(found)
    :not_empty(mg) => "the scale shows {mg} mg, so put an empty container on it and zero it"
    :impossible(found) => obstacle(found)
  }
}

fn obstacle(found: Obstacle) -> Text {
  match found {
    :no_room(total_mg, container_mg) =>
      "the batch takes {total_mg} mg, but the container holds {container_mg} mg"
    :no_canister(pigment) => "the dispenser has no canister of {pigment}"
    :low_canister(pigment, needed_mg, remaining_mg) =>
      "it takes {needed_mg} mg of {pigment}, but the dispenser has {remaining_mg} mg left"
    :too_fine(pigment, tolerance_mg, min_dose_mg) =>
      "{pigment} has a tolerance of {tolerance_mg} mg, but the smallest dose is {min_dose_mg} mg"
  }
}

table trouble(found: Trouble) -> Text {
  :dispenser_failed(reason) => "can't read the dispenser: {reason}"
  :scale_failed(reason)     => "can't read the scale: {reason}"
  :still_pouring            => "the dispenser stays busy"
  :still_moving             => "the scale doesn't settle"
  :interrupted              => "the run was interrupted"
}
