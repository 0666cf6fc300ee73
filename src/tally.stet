// Checks the scale against a pigment's canister. Neither total goes in the batch's record.
import ./recipe { Mg }

// What the scale has credited to a pigment, and how far its canister fell, over the same doses.
pub data Tally { credited_mg: Int = 0, fallen_mg: Int = 0 }

// `had` and `left` are the canister's levels at the weighings before and after the dose. If it was
// refilled or removed, they don't show what came out, so the dose is left out of both totals.
// Returns whether it was added.
pub fn Tally.add_dose(edit self, credit_mg: Int, had: Mg?, left: Mg?) -> Bool {
  if had is some(had_mg) and left is some(left_mg) and left_mg <= had_mg {
    @credited_mg += credit_mg
    @fallen_mg += had_mg - left_mg
    return true
  }

  false
}

pub fn Tally.gap_mg(self) -> Int { (@credited_mg - @fallen_mg).abs() }
