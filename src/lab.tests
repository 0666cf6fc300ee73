// A fake dispenser and scale, which share one container.
import json
import server/scenarios { FakeResponse, PeerRequest, Peers }

pub shared type Lab {
  pub canisters: Map<Text, Int> =
    Map.of_pairs([("white", 200_000), ("green", 50_000), ("black", 10_000)]),
  pub min_dose_mg: Int = 10,
  pub offset_mg: Int = 0,  // what the scale shows beyond the pigment
}

pub Lab is Peers {
  fn respond(edit self, request: PeerRequest) -> FakeResponse {
    match (request.peer[..], request.route) {
      ("dispenser", ["GET", "status"]) => @status()
      ("scale", ["GET", "reading"]) => @reading()
      else => FakeResponse { status: 404 }
    }
  }
}

fn Lab.status(self) -> FakeResponse {
  FakeResponse {
    body: json.object()
      .put("busy", false)
      .put("min_dose_mg", @min_dose_mg)
      .put("remaining_mg", @canisters)
      .finish(),
  }
}

fn Lab.reading(self) -> FakeResponse {
  FakeResponse { body: json.object().put("mg", @offset_mg).put("stable", true).finish() }
}
