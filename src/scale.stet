// The scale's HTTP API.
import json { Json }
import web
import ./batch { Reading }
import ./device

pub type Scale { api: web.Client }

pub data Weight { mg: Reading, is_stable: Bool }

pub Weight is Json { is_stable as "stable" }

pub fn at(url: Url) -> Scale { Scale { api: device.client(url) } }

pub fn Scale.read(self) -> Weight {
  claim never uses network except [web.Client.get_json]  // So it can't send a dose.

  @api.get_json<Weight>("/reading")
}
