// A fake dispenser and scale, which share one container.
import json
import server/scenarios { FakeResponse, PeerRequest, Peers }

const mg_per_ms = 10
const wobble_time = 1500ms  // the scale is wrong for this long after a pour

// What the dispenser does with one dose.
pub data Conduct {
  percent: Int = 100,
  extra_mg: Int = 0,
  wasted_mg: Int = 0,        // leaves the canister, but misses the container
  misread_mg: Int = 0,       // the scale gains this much, beyond what was poured
  refill_mg: Int = 0,        // is added to the canister meanwhile
  is_removed: Bool = false,  // the canister is taken out afterward
  begins_after: Duration = 0s,
  answer: Answer = :when_done,
}

pub type Answer = when_done | too_late | hang_up | status(Int)

pub data Pour { pigment: Text, asked_mg: Int, mg: Int, begins: Moment }

fn Pour.ends(self) -> Moment { @begins + 1ms * (@mg / mg_per_ms + 1) }

pub shared type Lab {
  pub usual: Conduct = Conduct {},
  pub mishaps: Map<Int, Conduct> = Map(),  // by the number of the dose, from 1
  pub pours: List<Pour> = [],
  pub is_weighed: Bool = false,
  pub canisters: Map<Text, Int> =
    Map.of_pairs([("white", 200_000), ("green", 50_000), ("black", 10_000)]),
  pub min_dose_mg: Int = 10,
  pub sag_mg: Int = 0,  // an empty canister shows this far below zero, and more with each dose
  pub is_jammed: Bool = false,  // the dispenser stays busy
  pub is_flaky: Bool = false,  // every third status is a 503
  pub is_frozen: Bool = false,  // the scale stays at zero
  pub is_shaking: Bool = false,  // the scale stays unstable
  pub scale_lag: Duration = 400ms,  // the scale shows how things were this long ago
  pub offset_mg: Int = 0,  // what the scale shows beyond the pigment
  pub flicker_mg: Int = 0,  // added to every other reading
  pub drift_mg: Int = 0,  // the scale creeps up by this much with each dose
  pub statuses: Int = 0,
  pub readings: Int = 0,
  pub reply_delay: Duration = 0s,  // how long a status or a reading takes to arrive
  pub status_at: Moment? = none,
  pub oldest_basis: Duration = 0s,  // the longest from a status to a dose that followed it
}

pub Lab is Peers {
  fn respond(edit self, request: PeerRequest) -> FakeResponse {
    match (request.peer[..], request.route) {
      ("dispenser", ["GET", "status"]) => @status(request.at)
      ("dispenser", ["POST", "doses"]) =>
        @dose(request.text_at("pigment"), request.int_at("mg"), request.at)
      ("scale", ["GET", "reading"]) => @reading(request.at)
      else => FakeResponse { status: 404 }
    }
  }
}

fn Lab.status(edit self, now: Moment) -> FakeResponse {
  @statuses += 1
  if @is_flaky and @statuses % 3 == 0 { return FakeResponse { status: 503 } }

  @status_at = now
  empty_mg = -@sag_mg * (@pours.size + 1)
  levels = @canisters.map((pigment, mg) => (pigment, if mg == 0 { empty_mg } else { mg }))
  FakeResponse {
    body: json.object()
      .put("busy", @is_jammed or @pours.any(pour => pour.begins <= now < pour.ends()))
      .put("min_dose_mg", @min_dose_mg)
      .put("remaining_mg", Map.of_pairs(levels))
      .finish(),
    delay_ms: @reply_delay.ms(),
  }
}

fn Lab.dose(edit self, pigment: Str, asked_mg: Int, now: Moment) -> FakeResponse {
  // No dose is sent until the scale has settled and been read.
  expect @is_weighed
  @is_weighed = false
  if @status_at is some(asked_at) { @oldest_basis = max(@oldest_basis, now - asked_at) }

  edit left = @canisters.get(pigment) else panic("only a loaded pigment is dosed")
  expect @min_dose_mg <= asked_mg <= left

  conduct = @mishaps.get(@pours.size + 1) else @usual
  mg = min(asked_mg * conduct.percent / 100 + conduct.extra_mg, left)
  left = max(left - mg - conduct.wasted_mg, 0) + conduct.refill_mg
  if conduct.is_removed { @canisters.swap_remove(pigment) }
  @offset_mg += conduct.misread_mg
  pour = Pour { pigment, asked_mg, mg, begins: now + conduct.begins_after }
  @pours.push(pour)
  match conduct.answer {
    :when_done => FakeResponse { delay_ms: (pour.ends() - now).ms() }
    :too_late => FakeResponse { delay_ms: 600_000 }
    :hang_up => FakeResponse { status: 0 }
    :status(status) => FakeResponse { status }
  }
}

fn Lab.reading(edit self, now: Moment) -> FakeResponse {
  seen = now - @scale_lag
  @readings += 1
  var mg = @offset_mg + @flicker_mg * (@readings % 2) + @drift_mg * @pours.size
  var is_stable = not @is_shaking
  for pour in @pours {
    if pour.begins > seen or pour.mg == 0 { continue }
    mg += min((seen - pour.begins).ms() * mg_per_ms, pour.mg)
    if seen < pour.ends() + wobble_time {
      mg += 37
      is_stable = false
    }
  }

  if is_stable and @pours.all(pour => pour.ends() <= seen) { @is_weighed = true }
  if @is_frozen { mg = 0 }
  body = json.object().put("mg", mg).put("stable", is_stable).finish()
  FakeResponse { body, delay_ms: @reply_delay.ms() }
}
