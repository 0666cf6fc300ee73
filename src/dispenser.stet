// The dispenser's HTTP API.
import json { Json }
import web
import ./device
import ./plan { Supply }
import ./recipe { Mg, PositiveMg, max_mg }

pub type Dispenser { api: web.Client }

pub data Status { is_busy: Bool, min_dose_mg: PositiveMg, remaining_mg: Map<Text, Mg> }

// The status as the dispenser sends it. An empty canister may show less than zero.
data RawStatus is Json { busy: Bool, min_dose_mg: PositiveMg, remaining_mg: Map<Text, RawLevel> }
type RawLevel = Int where it <= max_mg

pub fn Status.supply(self) -> Supply {
  Supply { min_dose_mg: @min_dose_mg, remaining_mg: @remaining_mg }
}

pub fn at(url: Url) -> Dispenser { Dispenser { api: device.client(url) } }

pub fn Dispenser.status(self) -> Status {
  claim never uses network except [web.Client.get_json]  // So it can't send a dose.

  raw = @api.get_json<RawStatus>("/status")
  var remaining_mg = Map<Text, Mg>()
  for pigment, level in raw.remaining_mg { remaining_mg[pigment] = max(level, 0) }
  Status { is_busy: raw.busy, min_dose_mg: raw.min_dose_mg, remaining_mg }
}

data Dose is Json { pigment: Text, mg: PositiveMg }

// `finished` only says that the pour is over, and not how much came out. After `unanswered`, all,
// some or none of the dose may have been poured, or may be still to come.
pub type Reply = finished | unanswered(reason: Text)

pub fn Dispenser.dose(self, pigment: Str, mg: PositiveMg) -> Reply {
  // The HTTP client never repeats it.
  claim web.Http.send.calls.size <= 1

  // The request is for this pigment and this amount.
  claim before web.Client.send(_, _, request) {
    request.body is :json(sent) and sent == json.encode(Dose { pigment, mg })
  }

  // Anything but a 200 counts as unanswered.
  claim (result is :finished) == any web.Client.send(_, _, _) returned answer {
    answer is :response(response) and response.status == 200
  }

  body = json.encode(Dose { pigment, mg })
  call = web.Request { method: "POST", body: :json(body), effect: :once, timeout: 30s }
  match @api.send("/doses", call) {
    :response(response) if response.status == 200 => :finished
    :response(response) => :unanswered("HTTP status {response.status}")
    other => :unanswered(other.describe())
  }
}
