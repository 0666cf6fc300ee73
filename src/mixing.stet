// Takes a recipe from an empty container to a finished batch.
import system
import ./batch { Batch }
import ./plan { Obstacle, Supply }
import ./recipe { PositiveMg, Recipe }
import ./rig { Rig, Trouble }

pub data Run { batch: Batch, supply: Supply }

// Why a batch wasn't started.
pub type Refusal = no_reading(Trouble) | not_empty(mg: Int) | impossible(Obstacle)

// Why a batch that was started wasn't finished.
pub type Stop =
  | blocked(Obstacle)
  | overshot(index: Size)
  | unanswered(pigment: Text, mg: Int, reason: Text)
  | unweighed(pigment: Text, mg: Int, Trouble)

// Checks that the recipe can be made, and weighs the empty container. It pours nothing.
pub fn start(devices: Rig, wanted: Recipe) -> Run {
  claim if succeeds { plan.fits(result.batch, result.supply) }

  sample = {
    _ = devices.sample()  // A wrong address is reported at once, and not when patience runs out.
    devices.settle()
  } catch trouble {
    fail Refusal.no_reading(trouble)
  }

  // Whatever is in the container would be missing from the record, and from the room that's left.
  if sample.weight.mg.abs() > devices.noise_mg { fail Refusal.not_empty(sample.weight.mg) }

  run = Run { batch: Batch.new(wanted, sample.weight.mg), supply: sample.status.supply() }
  if plan.obstacle(run.batch, run.supply) is some(obstacle) { fail Refusal.impossible(obstacle) }
  run
}

// Doses until the batch is mixed. If it fails, the batch has all that was weighed until then.
pub fn Run.finish(edit self, devices: Rig) {
  claim if succeeds { plan.is_mixed(@batch) }

  loop {
    match plan.next_step(@batch, @supply) {
      :done => return
      :blocked(obstacle) => fail Stop.blocked(obstacle)
      :overshot(index) => fail Stop.overshot(index)
      :dose(index, mg) => @dose(devices, index, mg)
    }
  }
}

fn Run.dose(edit self, devices: Rig, index: Size, mg: PositiveMg) {
  proved require plan.is_safe_dose(@batch, @supply, index, mg)

  pigment = copy @batch.portions[index].ingredient.pigment
  if devices.dispenser.dose(pigment, mg) is :unanswered(reason) {
    fail Stop.unanswered(pigment, mg, reason)
  }

  sample = devices.settle() catch trouble { fail Stop.unweighed(pigment, mg, trouble) }
  poured_mg = @batch.record_dose(index, sample.weight.mg)
  @supply = sample.status.supply()
  Log.line("{system.unquoted_line(pigment)}: asked for {mg} mg, weighed {poured_mg} mg")
}
