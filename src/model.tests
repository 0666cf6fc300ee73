// What a run should do, worked out from README.md and NOTES.md. It shares no code with the program.
import ./lab { Conduct }

const noise_mg = 2

pub data Pigment { name: Text, mg: Int, tolerance_mg: Int, canister_mg: Int }

pub data Trial {
  pigments: List<Pigment>,
  container_mg: Int,
  min_dose_mg: Int,
  mishaps: Map<Int, Conduct>,  // by the number of the dose, from 1
}

pub data Forecast {
  exit_code: Int,
  doses: List<(Text, Int)>,  // what the dispenser is asked for
  targets: List<Int>,
  poured: List<Int>,
}

data World { trial: Trial, left: List<Int>, poured: List<Int> }

// What each pigment lacks of its target, or 0 if it's within its tolerance or above it.
fn World.lacks(self, targets: [Int]) -> List<Int> {
  List.filled_by(targets.size, i => {
    gap = targets[i] - @poured[i]
    if gap > @trial.pigments[i].tolerance_mg { gap } else { 0 }
  })
}

fn World.can_reach(self, targets: [Int]) -> Bool {
  lacks = @lacks(targets)
  for i, lack in lacks {
    if lack > @left[i] { return false }
  }

  @poured.sum() + lacks.sum() <= @trial.container_mg
}

// The targets that give one pigment `mg`, in the recipe's proportions.
fn World.scaled_to(self, index: Int, mg: Int) -> List<Int> {
  @trial.pigments.map(pigment => pigment.mg * mg / @trial.pigments[index].mg)
}

pub fn forecast(trial: Trial) -> Forecast {
  var world = World {
    trial,
    left: trial.pigments.map(pigment => pigment.canister_mg),
    poured: List.filled(trial.pigments.size, 0),
  }

  var targets = trial.pigments.map(pigment => pigment.mg)
  var doses = List<(Text, Int)>(), dry_doses = 0
  if trial.pigments.any(pigment => pigment.tolerance_mg < noise_mg) {
    return Forecast { exit_code: 2, doses, targets, poured: world.poured }
  }

  if not world.can_reach(targets) {
    return Forecast { exit_code: 3, doses, targets, poured: world.poured }
  }

  while dry_doses < 5 and world.poured.sum() <= trial.container_mg {
    lacks = world.lacks(targets)
    index = lacks.find_where(lack => lack > 0)
      else return Forecast { exit_code: 0, doses, targets, poured: world.poured }

    pigment = trial.pigments[index]
    most = min(world.left[index], trial.container_mg - world.poured.sum())
    sizes = [lacks[index] / 2, lacks[index] - pigment.tolerance_mg].map(
      size => max(size, trial.min_dose_mg)
    )
    asked = sizes.first_where(size => size <= most) else break

    doses.push((pigment.name, asked))
    conduct = trial.mishaps.get(doses.size) else Conduct {}
    mg = min(asked * conduct.percent / 100 + conduct.extra_mg, world.left[index])
    world.left[index] = max(world.left[index] - mg - conduct.wasted_mg, 0)
    world.poured[index] += mg
    is_dry = mg < (asked / 2).clamp(1, noise_mg + 1)
    dry_doses = if is_dry and world.lacks(targets)[index] > 0 { dry_doses + 1 } else { 0 }

    least = world.poured[index] - pigment.tolerance_mg
    if least > targets[index] {
      choices = [world.scaled_to(index, world.poured[index]), world.scaled_to(index, least)]
      targets = choices.first_where(choice => world.can_reach(choice)) else break
    }
  }

  Forecast { exit_code: 1, doses, targets, poured: world.poured }
}
