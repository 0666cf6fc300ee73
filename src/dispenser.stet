// The dispenser's HTTP API.
import json { Json }
import web
import ./plan { Supply }
import ./recipe { Mg, PositiveMg }

pub type Dispenser { api: web.Client }

pub data Status { is_busy: Bool, min_dose_mg: PositiveMg, remaining_mg: Map<Text, Mg> }

pub Status is Json { is_busy as "busy" }

pub fn Status.supply(self) -> Supply {
  Supply { min_dose_mg: @min_dose_mg, remaining_mg: @remaining_mg }
}

pub fn at(url: Url) -> Dispenser {
  Dispenser { api: web.Client { site: web.site(url), timeout: 5s } }
}

pub fn Dispenser.status(self) -> Status { @api.get_json<Status>("/status") }
