// All that a later run needs to go on with a batch.
import bytes { Bytes }
import ./batch { Batch }
import ./plan { Supply }
import ./recipe { PositiveMg }
import ./tally { Tally }

pub type Stage =
  | open(index: Size, mg: PositiveMg)  // this dose may have been sent, and hasn't been credited
  | between_doses
  | stray_pour(dosed: Text, other: Text)
  | mixed

// While a dose is open, the other fields are from before it. So it can be weighed any number of
// times, and only the weighing that closes it counts. The other canisters may have newer levels.
pub type Checkpoint {
  pub readonly batch: Batch,
  pub readonly supply: Supply,
  pub readonly tallies: List<Tally>,
  pub readonly stage: Stage,
}
  claim @tallies.size == @batch.portions.size
  claim every portion in @batch.portions { portion.target_mg >= portion.ingredient.mg }
  claim can_be_at(@batch, @stage)

pub Checkpoint is Bytes

pub fn can_be_at(batch: Batch, stage: Stage) -> Bool {
  match stage {
    :open(index, _) => index < batch.portions.size and awaits_dose(batch)
    // Only a dose that poured nothing leaves a dip, and its pigment is then still short.
    :between_doses => batch.unexplained_mg == 0 or awaits_dose(batch)
    :stray_pour(_, _) => true
    :mixed => batch.unexplained_mg == 0
      and batch.gain_mg() <= batch.container_mg
      and batch.portions.all(portion => not portion.is_short() and not portion.is_over())
  }
}

fn awaits_dose(batch: Batch) -> Bool {
  batch.portions.any(portion => portion.is_short())
    and not batch.portions.any(portion => portion.is_over())
}

pub fn Checkpoint.new(batch: Batch, supply: Supply, tallies: [Tally], stage: Stage) -> Checkpoint {
  proved require tallies.size == batch.portions.size and can_be_at(batch, stage)
  proved require every portion in batch.portions { portion.target_mg >= portion.ingredient.mg }

  Checkpoint { batch, supply, tallies, stage }
}

// The same batch, in a container that's now said to hold this much.
pub fn Checkpoint.with_container(self, container_mg: PositiveMg) -> Checkpoint {
  proved require container_mg >= @batch.container_mg

  Checkpoint { ..self, batch: @batch.with_container(container_mg) }
}
