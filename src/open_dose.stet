// A dose is open from when it may have been sent until it's credited. If another canister falls in
// that time, the scale can't tell the two pigments apart. That's a stray pour, and ends the batch.
import ./checkpoint { Checkpoint }
import ./dispenser { Dispenser, Status }
import ./plan { Supply }
import ./recipe { Mg, PositiveMg }
import ./stops { Stop }

pub type OpenDose {
  pub readonly saved: Checkpoint,  // all that was known before the dose
  pub readonly index: Size,
  pub readonly pigment: Text,
  pub readonly mg: PositiveMg,
  pub readonly is_resumed: Bool,  // an earlier run opened it
  // The saved levels, with each other canister at the most that it has shown since.
  pub readonly highest: Supply,
}
  claim @saved.stage == :open(@index, @mg)
  claim @saved.batch.portions.get(@index) is some(portion)
    and portion.ingredient.pigment == @pigment
  claim is_raised(@highest, @saved.supply, @pigment)

// Returns the dose that's open in a checkpoint, if there is one.
pub fn of(saved: Checkpoint, is_resumed: Bool) -> OpenDose? {
  claim (result is not none) == (saved.stage is :open(_, _))
  claim if result is some(open) {
    identical(open.saved, saved) and identical(open.highest, saved.supply)
  }

  :open(index, mg) = saved.stage else return none
  pigment = saved.batch.portions[index].ingredient.pigment
  OpenDose { saved, index, pigment, mg, is_resumed, highest: saved.supply }
}

// Takes in a status that was read while the dose was open, or fails if it shows a stray pour.
pub fn OpenDose.watch(edit self, status: Status) {
  claim fails == has_other_fallen(status.remaining_mg, old @highest.remaining_mg, @pigment)
  claim if fails :stray_pour(dosed, other) {
    dosed == @pigment
      and other != dosed
      and is_lower(other, status.remaining_mg, old @highest.remaining_mg)
  }

  if fallen_canister(status.remaining_mg, @highest.remaining_mg, @pigment) is some(other) {
    fail Stop.stray_pour(@pigment, other)
  }

  raise_others(edit @highest, status.remaining_mg, @pigment)
}

// What to save if the run ends with the dose still open. A resume then goes by the other canisters
// that have been refilled or fitted since it was sent.
pub fn OpenDose.checkpoint(self) -> Checkpoint {
  claim keeps_open(result, @saved)

  Checkpoint(@saved.batch, @highest, @saved.tallies, @saved.stage)
}

// Returns a pigment other than `dosed` whose canister has gone down since `earlier`.
fn fallen_canister(levels: Map<Text, Mg>, earlier: Map<Text, Mg>, dosed: Str) -> Text? {
  claim (result is not none) == has_other_fallen(levels, earlier, dosed)
  claim if result is some(other) { other != dosed and is_lower(other, levels, earlier) }

  for pigment, left in levels {
    if pigment != dosed and earlier.get(pigment) is some(had) and left < had { return pigment }
  }

  none
}

// Takes in the canisters other than `dosed` that have been refilled or fitted.
fn raise_others(edit highest: Supply, seen: Map<Text, Mg>, dosed: Str) {
  claim is_raised(highest, old highest, dosed) and covers(highest.remaining_mg, seen, dosed)
  claim every pigment, mg in highest.remaining_mg {
    (old highest.remaining_mg).get(pigment) == mg or seen.get(pigment) == mg
  }

  for pigment, mg in seen {
    if pigment != dosed and (highest.remaining_mg.get(pigment) is not some(had) or had < mg) {
      highest.remaining_mg[pigment] = mg
    }
  }
}

// ## Terms for claims

spec fn has_other_fallen(levels: Map<Text, Mg>, earlier: Map<Text, Mg>, dosed: Str) -> Bool {
  any pigment, left in levels {
    pigment != dosed and earlier.get(pigment) is some(had) and left < had
  }
}

// Whether some status has had another canister lower than at first, or than in an earlier status.
pub spec fn has_seen_stray_pour(at_first: Supply, dosed: Str) -> Bool {
  any Dispenser.status(_) returned status {
    has_other_fallen(status.remaining_mg, at_first.remaining_mg, dosed)
  }
    or not after Dispenser.status(_) returned earlier {
      every Dispenser.status(_) returned later {
        not has_other_fallen(later.remaining_mg, earlier.remaining_mg, dosed)
      }
    }
}

// Whether no status has shown a stray pour, and the dose has taken in every one.
pub spec fn is_watched(open: OpenDose?, at_first: OpenDose?) -> Bool {
  if at_first is some(began) {
    open is some(latest)
      and latest.pigment == began.pigment
      and is_raised(latest.highest, began.highest, began.pigment)
      and not has_seen_stray_pour(began.highest, began.pigment)
      and every Dispenser.status(_) returned status {
        covers(latest.highest.remaining_mg, status.remaining_mg, began.pigment)
      }
  } else {
    open is none
  }
}

// Whether each level that the dose goes by is one that it had at first, or that a status has shown.
pub spec fn has_only_real_levels(open: OpenDose?, at_first: OpenDose?) -> Bool {
  if open is some(latest) {
    at_first is some(began) and every pigment, mg in latest.highest.remaining_mg {
      began.highest.remaining_mg.get(pigment) == mg
        or any Dispenser.status(_) returned status { status.remaining_mg.get(pigment) == mg }
    }
  }
}

// Whether a stop is for a stray pour during the dose that was open, and the latest status had the
// canister that it names lower than at first, or than in an earlier status.
pub spec fn is_real_stray_pour(stop: Stop, at_first: OpenDose?) -> Bool {
  stop is :stray_pour(dosed, other)
    and at_first is some(began)
    and dosed == began.pigment
    and other != dosed
    and last Dispenser.status returned latest
    and (is_lower(other, latest.remaining_mg, began.highest.remaining_mg)
      or any Dispenser.status(_) returned earlier {
        is_lower(other, latest.remaining_mg, earlier.remaining_mg)
      })
}

spec fn is_lower(pigment: Str, levels: Map<Text, Mg>, earlier: Map<Text, Mg>) -> Bool {
  levels.get(pigment) is some(left) and earlier.get(pigment) is some(had) and left < had
}

// Whether the same dose is open as at first, whatever levels it has seen since, or there's none.
pub spec fn is_same_dose(open: OpenDose?, at_first: OpenDose?) -> Bool {
  began = at_first else return open is none
  open is some(latest)
    and identical(latest.saved, began.saved)
    and latest.index == began.index
    and latest.is_resumed == began.is_resumed
}

// Whether a checkpoint has the same open dose as an earlier one, and all that it's judged by.
pub spec fn keeps_open(latest: Checkpoint, opened: Checkpoint) -> Bool {
  latest.stage == opened.stage
    and identical(latest.batch, opened.batch)
    and identical(latest.tallies, opened.tallies)
    and opened.stage is :open(index, _)
    and opened.batch.portions.get(index) is some(portion)
    and is_raised(latest.supply, opened.supply, portion.ingredient.pigment)
}

// Whether no canister has gone down or missing, and the one that was dosed is just as it was.
spec fn is_raised(supply: Supply, earlier: Supply, dosed: Str) -> Bool {
  supply.min_dose_mg == earlier.min_dose_mg
    and supply.remaining_mg.get(dosed) == earlier.remaining_mg.get(dosed)
    and every pigment, had in earlier.remaining_mg {
      supply.remaining_mg.get(pigment) is some(left) and left >= had
    }
}

// Whether every canister in `seen`, apart from the one that was dosed, is at least as high in
// `levels`.
spec fn covers(levels: Map<Text, Mg>, seen: Map<Text, Mg>, dosed: Str) -> Bool {
  every pigment, mg in seen {
    pigment == dosed or (levels.get(pigment) is some(most) and most >= mg)
  }
}
