// Takes a recipe from an empty container to a finished batch.
import ./batch { Batch }
import ./plan { Obstacle, Supply }
import ./recipe { Recipe }
import ./rig { Rig, Trouble }

pub data Run { batch: Batch, supply: Supply }

// Why a batch wasn't started.
pub type Refusal = no_reading(Trouble) | not_empty(mg: Int) | impossible(Obstacle)

// Checks that the recipe can be made, and weighs the empty container. It pours nothing.
pub fn start(devices: Rig, wanted: Recipe) -> Run {
  claim if succeeds { plan.fits(result.batch, result.supply) }

  sample = {
    _ = devices.sample()  // A wrong address is reported at once, and not when patience runs out.
    devices.settle()
  } catch trouble {
    fail Refusal.no_reading(trouble)
  }

  // Whatever is in the container would be missing from the record, and from the room that's left.
  if sample.weight.mg.abs() > devices.noise_mg { fail Refusal.not_empty(sample.weight.mg) }

  run = Run { batch: Batch.new(wanted, sample.weight.mg), supply: sample.status.supply() }
  if plan.obstacle(run.batch, run.supply) is some(obstacle) { fail Refusal.impossible(obstacle) }
  run
}
