// What a run should do, worked out from README.md and NOTES.md. It shares no code with the program.
import ./lab { Conduct }

const noise_mg = 2

pub data Pigment { name: Text, mg: Int, tolerance_mg: Int, canister_mg: Int }

pub data Trial {
  pigments: List<Pigment>,
  container_mg: Int,
  min_dose_mg: Int,
  is_scale_only: Bool,
  finish: Int? = none,         // what --finish says, if it's given
  mishaps: Map<Int, Conduct>,  // by the number of the dose, from 1
  kills: List<Int> = [],       // the numbers of the doses during which a run is killed
  visits: List<Visit> = [],
}

// What someone changes at the rig before they resume the batch.
pub data Visit {
  is_scale_only: Bool,
  finish: Int? = none,
  nudge_mg: Int = 0,
  more_room_mg: Int = 0,
  // which pigment's is fitted if it's missing, and what's added to it
  canister: (Int, Int)? = none,
}

pub data Forecast {
  exit_code: Int,
  doses: List<(Text, Int)>,  // what the dispenser is asked for
  targets: List<Int>,
  poured: List<Int>,  // what the table credits to each pigment
  weight_mg: Int,     // what the scale showed at the weighing that counts
}

data World {
  trial: Trial,
  levels: List<Int?>,
  left: List<Int?>,  // at the last weighing that passed, or as last read during another's dose
  targets: List<Int>,
  poured: List<Int>,
  gaps: List<Int>,  // what's been credited to each pigment, less what its canister fell by
  weight_mg: Int = 0,
  weighed_mg: Int = 0,
  open: Int? = none,     // the pigment whose dose is open
  verdict: Int? = none,  // the exit code that every resume repeats
  doses: List<(Text, Int)> = [],
}

// What each pigment lacks of its target, or 0 if it's within its tolerance or above it.
fn World.lacks(self, targets: [Int]) -> List<Int> {
  List.filled_by(targets.size, i => {
    gap = targets[i] - @poured[i]
    if gap > @trial.pigments[i].tolerance_mg { gap } else { 0 }
  })
}

fn World.can_reach(self, targets: [Int]) -> Bool {
  lacks = @lacks(targets)
  for i, lack in lacks {
    if lack > (@left[i] else 0) { return false }
  }

  @poured.sum() + lacks.sum() <= @trial.container_mg
}

// The targets that give one pigment `mg`, in the recipe's proportions.
fn World.scaled_to(self, index: Int, mg: Int) -> List<Int> {
  @trial.pigments.map(pigment => pigment.mg * mg / @trial.pigments[index].mg)
}

fn World.send(edit self, index: Int, asked: Int) {
  @doses.push((@trial.pigments[index].name, asked))
  @open = index
  conduct = @trial.mishaps.get(@doses.size) else Conduct {}
  had = @levels[index] else 0
  mg = min(asked * conduct.percent / 100 + conduct.extra_mg, had)
  left = max(had - mg - conduct.wasted_mg, 0) + conduct.refill_mg
  @levels[index] = if conduct.is_removed { none } else { left }
  @weight_mg += mg + conduct.misread_mg
}

// Weighs the open dose. Returns what it's credited with, or none if the scale can't be believed.
fn World.weigh(edit self, index: Int, is_resuming: Bool) -> Int? {
  @weighed_mg = @weight_mg
  for i, level in @levels {
    now = level else continue
    if i == index { continue }
    if @left[i] is some(was) and now < was { @verdict = 4 }
    @left[i] = now
  }

  if @verdict is not none { return none }

  gain = @weight_mg - @poured.sum()
  if gain < -noise_mg { return none }

  credit = max(gain, 0)
  var gap = @gaps[index]
  if @levels[index] is some(left) and @left[index] is some(had) and left <= had {
    gap += credit - (had - left)
  } else if is_resuming and not @trial.is_scale_only {
    return none
  }

  if @is_too_far_apart(index, gap) { return none }

  @gaps[index] = gap
  @poured[index] += credit
  @left = @levels
  @open = none
  credit
}

fn World.is_too_far_apart(self, index: Int, gap: Int) -> Bool {
  not @trial.is_scale_only and gap.abs() > @trial.pigments[index].tolerance_mg + noise_mg
}

// Returns the exit code.
fn World.start(edit self) -> Int {
  if @trial.pigments.any(pigment => pigment.tolerance_mg < noise_mg) { return 2 }
  if @trial.pigments.sum(pigment => pigment.mg) > @trial.container_mg { return 2 }
  if not @can_reach(@targets) { return 3 }
  @go_on()
}

fn World.go_on(edit self) -> Int {
  var dry_doses = 0
  while dry_doses < 5 and @poured.sum() <= @trial.container_mg {
    for i in 0..@poured.size {
      least = @poured[i] - @trial.pigments[i].tolerance_mg
      if least > @targets[i] {
        choices = [@scaled_to(i, @poured[i]), @scaled_to(i, least)]
        @targets = choices.first_where(choice => @can_reach(choice)) else return 1
      }
    }

    lacks = @lacks(@targets)
    index = lacks.find_where(lack => lack > 0) else {
      @verdict = 0
      return 0
    }

    tolerance_mg = @trial.pigments[index].tolerance_mg
    most = min(@left[index] else 0, @trial.container_mg - @poured.sum())
    is_last = @trial.finish is some(times) and lacks[index].ceil_div(tolerance_mg) <= times
    share = if is_last { lacks[index] } else { lacks[index] / 2 }
    sizes = [share, lacks[index] - tolerance_mg].map(size => max(size, @trial.min_dose_mg))
    asked = sizes.first_where(size => size <= most) else break

    @send(index, asked)
    if @trial.kills.has(@doses.size) { return 137 }

    mg = @weigh(index, is_resuming: false) else return 4
    is_dry = mg < (asked / 2).clamp(1, noise_mg + 1)
    dry_doses = if is_dry and @lacks(@targets)[index] > 0 { dry_doses + 1 } else { 0 }
  }

  1
}

// Returns the exit code.
fn World.resume(edit self, visit: Visit) -> Int {
  @trial.is_scale_only = visit.is_scale_only
  @trial.finish = visit.finish
  @trial.container_mg += visit.more_room_mg
  @weight_mg += visit.nudge_mg
  if visit.canister is some((i, mg)) { @levels[i] = max((@levels[i] else 0) + mg, 0) }

  if @verdict is some(exit_code) { return exit_code }
  if @open is some(index) {
    _ = @weigh(index, is_resuming: true) else return 4
  } else {
    if (@weight_mg - @weighed_mg).abs() > noise_mg { return 3 }
    @left = @levels
  }

  for i in 0..@gaps.size {
    if @is_too_far_apart(i, @gaps[i]) { return 4 }
  }

  @go_on()
}

fn World.forecast(self, exit_code: Int) -> Forecast {
  Forecast { exit_code, doses: @doses, targets: @targets, poured: @poured, weight_mg: @weighed_mg }
}

// Returns a forecast for the first run, and for each resume if that one saved anything.
pub fn forecasts(trial: Trial) -> List<Forecast> {
  levels: List<Int?> = trial.pigments.map(pigment => some(pigment.canister_mg))
  var world = World {
    trial,
    levels,
    left: levels,
    targets: trial.pigments.map(pigment => pigment.mg),
    poured: List.filled(trial.pigments.size, 0),
    gaps: List.filled(trial.pigments.size, 0),
  }

  first = world.start()
  var runs: List<Forecast> = [world.forecast(first)]
  if first is 2 | 3 { return runs }

  for visit in trial.visits {
    exit_code = world.resume(visit)
    runs.push(world.forecast(exit_code))
  }

  runs
}
