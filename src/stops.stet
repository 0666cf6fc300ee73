// The reasons that a run can end without a mixed batch. report.stet puts them into words.
import io
import ./batch { Portion, Reading }
import ./dispenser { Reply }
import ./plan { Obstacle }
import ./tally { Tally }

// Why there is no reading to go by.
pub type Trouble =
  | dispenser_failed(Text)
  | scale_failed(Text)
  | still_pouring
  | still_moving
  | dispenser_failed_too(Trouble, reason: Text)
  | interrupted

// Why a batch wasn't started or resumed.
pub type Refusal =
  | no_reading(Trouble)
  | not_empty(mg: Int)
  | impossible(Obstacle)
  | weight_changed(mg: Int, saved_mg: Int)

// Why a batch that was started wasn't finished.
pub type Stop =
  | blocked(Obstacle)
  | beyond_rescue(Portion, Obstacle)
  | stalled(pigment: Text, last_reply: Reply)
  | unweighed(pigment: Text, mg: Int, Trouble)
  | weight_fell(mg: Int)
  | stray_pour(dosed: Text, other: Text)
  | totals_differ(pigment: Text, Tally)
  | canister_changed(pigment: Text)
  | unconfirmed(Trouble)                     // an old weighing couldn't be taken again
  | disturbed(mg: Reading, earlier_mg: Int)  // or it came out otherwise
  | interrupted
  | unsaved(io.Error)
