import system { FakeDisk }
import ./batch { Batch }
import ./checkpoint { Stage }
import ./plan { Supply }
import ./recipes { blue, sky, white }
import ./tally { Tally }

with Fs, Disk, FileInfo, FileControl = FakeDisk.new()

fn half_white(stage: Stage = :between_doses) -> Checkpoint {
  var batch = Batch.new(sky(), 1)
  _ = batch.record_dose(white, 4501)
  supply = Supply { min_dose_mg: 10, remaining_mg: Map.of_pairs([("white", 5490), ("blue", 1000)]) }
  Checkpoint(batch, supply, [Tally { credited_mg: 4500, fallen_mg: 4510 }, Tally {}], stage)
}

// Returns what the file holds.
fn save_half_white() -> List<u8> {
  var recorder = for_new_batch("sky.rec", sky())
  recorder.save(half_white())
  io.read("sky.rec")
}

test "the latest checkpoint is read back, even after a power cut" {
  var recorder = for_new_batch("sky.rec", sky())
  for stage in [Stage.open(white, 2250), :between_doses, :stray_pour("white", "red")] {
    recorder.save(half_white(stage))
    Disk.restart(each(0..3))
    expect load("sky.rec", sky()).1 == half_white(stage)
  }
}

test "a new batch never replaces a file, even one that appears before its first save" {
  var recorder = for_new_batch("sky.rec", sky())
  file = save_half_white()
  expect for_new_batch("sky.rec", sky()) fails :exists
  expect recorder.save(half_white()) fails io.Error { reason: :exists, .. }
  expect io.read("sky.rec") == file
}

test "a file that's cut short, added to or changed in any bit is damaged" {
  file = save_half_white()
  expect decode(concat([file, "\n"])) is none
  for at in 0..file.size {
    expect decode(file[..at]) is none
    for bit in 0..8 {
      var changed = copy file
      changed[at] ^= u8(1) << bit
      Fs.files["sky.rec"] = changed
      expect load("sky.rec", sky()) fails :damaged
    }
  }
}

test "the recipe's name and ingredients can't change" {
  _ = save_half_white()
  expect load("sky.rec", Recipe { ..sky(), name: "sky" }) fails :other_recipe

  (first, second) = (sky().ingredients[white], sky().ingredients[blue])
  changes: List<List<recipe.Ingredient>> = [
    [first],
    [second, first],
    [first, second, recipe.Ingredient { ..second, pigment: "red" }],
    [first, recipe.Ingredient { ..second, pigment: "red" }],
    [first, recipe.Ingredient { ..second, mg: 1001 }],
    [first, recipe.Ingredient { ..second, tolerance_mg: 11 }],
  ]
  for ingredients in changes {
    expect load("sky.rec", Recipe { ..sky(), ingredients }) fails :other_recipe
  }
}

test "the container may grow, but not shrink" {
  _ = save_half_white()
  expect load("sky.rec", sky(20_001)).1.batch.container_mg == 20_001
  expect load("sky.rec", sky(19_999)) fails :smaller_container(20_000)
}

test "whichever step of a run's first save fails, the file is left as it was" {
  found: List<u8>? = if each(false, true) { save_half_white() } else { none }
  var recorder = if found is none {
    for_new_batch("sky.rec", sky())
  } else {
    load("sky.rec", sky()).0
  }

  Fs.failing_changes = [each(0..10)]
  recorder.save(half_white(:open(white, 2250))) catch e {
    expect Fs.files.get("sky.rec") == found and not recorder.has_saved
    expect "{e}".contains("sky.rec")
    return
  }

  expect load("sky.rec", sky()).1 == half_white(:open(white, 2250))
}
