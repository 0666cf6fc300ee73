import sockets
import tasks
import web
import ./report

with Signals = sockets.FakeSignals.new()

const idle = `{"busy": false, "min_dose_mg": 5, "remaining_mg": {}}`
const busy = `{"busy": true, "min_dose_mg": 5, "remaining_mg": {}}`

// What the devices say to one sample.
type Poll = stable(Int) | moving(Int) | pouring(Int) | scale_says(Text) | dispenser_down

fn weight(mg: Int, is_stable: Bool) -> web.SendResult {
  web.reply(200, "\{\"mg\": {mg}, \"stable\": {is_stable}\}")
}

fn replies(poll: Poll) -> List<web.SendResult> {
  match poll {
    :stable(mg) => [web.reply(200, idle), weight(mg, true)]
    :moving(mg) => [web.reply(200, idle), weight(mg, false)]
    :pouring(mg) => [web.reply(200, busy), weight(mg, true)]
    :scale_says(body) => [web.reply(200, idle), web.reply(200, body)]
    :dispenser_down => [web.reply(503)]
  }
}

fn devices() -> Rig {
  Rig {
    dispenser: dispenser.at("http://dispenser"),
    scale: scale.at("http://scale"),
    noise_mg: 2,
    patience: 5s,
    grace: 10s,
  }
}

// Returns the settled weight, having checked that it took all of the polls to get there.
fn settle_on(polls: [Poll]) -> Int {
  script = polls.flat_map(poll => replies(poll))
  var http = web.FakeHttp { replies: script }
  mg = with Http = edit http { devices().weigh(:usual).weight.mg }
  expect http.sent.size == script.size
  mg
}

test "three stable readings within the noise settle it, and the last one counts" {
  expect settle_on([:stable(100), :stable(102), :stable(101)]) == 101
}

test "a stale or creeping reading isn't trusted, though the scale calls it stable" {
  expect settle_on([:stable(0), :stable(0), :stable(90), :stable(90), :stable(90)]) == 90
  expect settle_on([:stable(10), :stable(12), :stable(13), :stable(13)]) == 13
}

test "any disturbance starts the count again" {
  disturbance: Poll = each(
    :moving(7),
    :pouring(7),
    :dispenser_down,
    :scale_says(`{"mg": 7}`),
    :scale_says(`{"mg": 1000000001, "stable": true}`),
  )
  expect settle_on([:stable(7), :stable(7), disturbance, :stable(7), :stable(7), :stable(7)]) == 7
}

test "patience runs out, with the reason" {
  expect settle_on(List.filled(20, Poll.moving(7))) fails :still_moving
  expect settle_on(List.filled(20, Poll.pouring(7))) fails :still_pouring
  expect settle_on(List.filled(20, Poll.dispenser_down)) fails :dispenser_failed(_)
  expect settle_on(List.filled(20, Poll.scale_says("<html>"))) fails :scale_failed(_)
}

test "a long pour is waited for while the weight grows" {
  polls = List.filled_by(40, i => Poll.pouring(i * 100)) + List.filled(3, Poll.stable(4000))
  expect settle_on(polls) == 4000
}

test "settling takes a second, and the wait for a late dose takes all of the grace" {
  began = Clock.monotonic()
  _ = settle_on(List.filled(3, Poll.stable(7)))
  settled = Clock.monotonic()
  expect settled - began >= 1s

  devices().wait_for_late_dose()
  expect Clock.monotonic() - settled >= 10s
}

test "a wait that's cut short doesn't count" {
  expect tasks.limit_waits(9s, () => devices().wait_for_late_dose()) fails :interrupted
}

type Fault = fine | apart | unstable | busy | scale_down | dispenser_down
type Cycle = List<Fault> where 1 <= it.size <= 6

fn poll_for(fault: Fault) -> Poll {
  match fault {
    :fine => :stable(7)
    :apart => :stable(10)
    :unstable => :moving(7)
    :busy => :pouring(7)
    :scale_down => :scale_says("<html>")
    :dispenser_down => :dispenser_down
  }
}

test "whichever faults keep coming, only those are blamed, and failed statuses always are" (
  cycle: Cycle,
) {
  var http = web.FakeHttp {
    replies: List.filled(20, cycle).flat_map(faults => faults).flat_map(f => replies(poll_for(f))),
  }

  rig = devices()
  _ = with Http = edit http { rig.weigh(:usual) } catch trouble {
    said = report.refusal(:no_reading(trouble))
    if said.contains("the scale doesn't settle") {
      expect cycle.has(:unstable) or cycle.has(:apart)
    }

    if said.contains("can't read the scale") { expect cycle.has(:scale_down) }
    if said.contains("stays busy") { expect cycle.has(:busy) }
    expect said.contains("can't read the dispenser") == cycle.has(:dispenser_down)
  }
}
