// What a run should do, worked out from README.md and NOTES.md. It shares no code with the program.
import ./lab { Conduct }

const noise_mg = 2

pub data Pigment { name: Text, mg: Int, tolerance_mg: Int, canister_mg: Int }

pub data Trial {
  pigments: List<Pigment>,
  container_mg: Int,
  min_dose_mg: Int,
  is_scale_only: Bool,
  mishaps: Map<Int, Conduct>,  // by the number of the dose, from 1
}

pub data Forecast {
  exit_code: Int,
  doses: List<(Text, Int)>,  // what the dispenser is asked for
  targets: List<Int>,
  poured: List<Int>,  // what the table credits to each pigment
  weight_mg: Int,     // what the scale shows
}

data World {
  trial: Trial,
  left: List<Int>,
  targets: List<Int>,
  poured: List<Int>,
  gaps: List<Int>,  // what's been credited to each pigment, less what its canister fell by
  weight_mg: Int = 0,
  doses: List<(Text, Int)> = [],
}

// What each pigment lacks of its target, or 0 if it's within its tolerance or above it.
fn World.lacks(self, targets: [Int]) -> List<Int> {
  List.filled_by(targets.size, i => {
    gap = targets[i] - @poured[i]
    if gap > @trial.pigments[i].tolerance_mg { gap } else { 0 }
  })
}

fn World.can_reach(self, targets: [Int]) -> Bool {
  lacks = @lacks(targets)
  for i, lack in lacks {
    if lack > @left[i] { return false }
  }

  @poured.sum() + lacks.sum() <= @trial.container_mg
}

// The targets that give one pigment `mg`, in the recipe's proportions.
fn World.scaled_to(self, index: Int, mg: Int) -> List<Int> {
  @trial.pigments.map(pigment => pigment.mg * mg / @trial.pigments[index].mg)
}

// Sends a dose. Returns what it's credited with, or none if the scale can't be believed.
fn World.dose(edit self, index: Int, asked: Int) -> Int? {
  pigment = @trial.pigments[index]
  @doses.push((pigment.name, asked))
  conduct = @trial.mishaps.get(@doses.size) else Conduct {}
  had = @left[index]
  mg = min(asked * conduct.percent / 100 + conduct.extra_mg, had)
  left = max(had - mg - conduct.wasted_mg, 0) + conduct.refill_mg
  @left[index] = if conduct.is_removed { 0 } else { left }
  @weight_mg += mg + conduct.misread_mg

  gain = @weight_mg - @poured.sum()
  if gain < -noise_mg { return none }

  credit = max(gain, 0)
  if left <= had and not conduct.is_removed { @gaps[index] += credit - (had - left) }
  if not @trial.is_scale_only and @gaps[index].abs() > pigment.tolerance_mg + noise_mg {
    return none
  }

  @poured[index] += credit
  credit
}

// Returns the exit code.
fn World.run(edit self) -> Int {
  if @trial.pigments.any(pigment => pigment.tolerance_mg < noise_mg) { return 2 }
  if @trial.pigments.sum(pigment => pigment.mg) > @trial.container_mg { return 2 }
  if not @can_reach(@targets) { return 3 }

  var dry_doses = 0
  while dry_doses < 5 and @poured.sum() <= @trial.container_mg {
    lacks = @lacks(@targets)
    index = lacks.find_where(lack => lack > 0) else return 0

    tolerance_mg = @trial.pigments[index].tolerance_mg
    most = min(@left[index], @trial.container_mg - @poured.sum())
    sizes =
      [lacks[index] / 2, lacks[index] - tolerance_mg].map(size => max(size, @trial.min_dose_mg))
    asked = sizes.first_where(size => size <= most) else break

    mg = @dose(index, asked) else return 4
    is_dry = mg < (asked / 2).clamp(1, noise_mg + 1)
    dry_doses = if is_dry and @lacks(@targets)[index] > 0 { dry_doses + 1 } else { 0 }

    least = @poured[index] - tolerance_mg
    if least > @targets[index] {
      choices = [@scaled_to(index, @poured[index]), @scaled_to(index, least)]
      @targets = choices.first_where(choice => @can_reach(choice)) else break
    }
  }

  1
}

pub fn forecast(trial: Trial) -> Forecast {
  var world = World {
    trial,
    left: trial.pigments.map(pigment => pigment.canister_mg),
    targets: trial.pigments.map(pigment => pigment.mg),
    poured: List.filled(trial.pigments.size, 0),
    gaps: List.filled(trial.pigments.size, 0),
  }

  exit_code = world.run()
  World { doses, targets, poured, weight_mg, .. } = take world
  Forecast { exit_code, doses, targets, poured, weight_mg }
}
