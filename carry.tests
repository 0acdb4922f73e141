import ./aligner { Aligner, Settings, start, start_with_plan }
import ./manifest { Manifest }
import ./plan { Change, Plan }
import ./protocol { Checkpoint }
import ./recovery { Stored }
import ./tests/helpers { depot_manifest, pipeline, positions, save_stages }
import ./topology { Stage }

const carrying = Settings { timeout: 10s, carry_positions: true }

const depots = pipeline(["north", "south"])
const all_but_north = depots.filter(stage => stage.name != "north")

fn storage(north: Str = "d1=1200 d2=900") -> Stored {
  Stored { manifests: [depot_manifest(12, north)] }
}

// Begins a checkpoint for which only north lists positions, and returns its manifest.
fn Aligner.next_manifest(
  edit self,
  checkpoint: Checkpoint,
  north: Str = "",
  stages: [Stage] = depots,
) -> Manifest {
  _ = @report(:begin(0s))
  save_stages(edit self, stages, checkpoint, Map.of_pairs([("north", positions(north))]))
}

test "the partitions that a stage leaves out follow those that it lists, and a restart has them" {
  var aligner = start(depots, carrying, storage()).aligner
  thirteen = aligner.next_manifest(13, "d2=950")
  expect thirteen == depot_manifest(13, "d2=950 d1=1200")
  expect aligner.report(:manifest_stored(13)) == [:commit(13), :delete(12)]

  settings = Settings { ..carrying, carry_positions: each(true, false) }
  again = start(depots, settings, Stored { manifests: [Manifest.decode(thirteen.encode())] })
  for stage, stored in thirteen.positions { expect again.assignments[stage].positions == stored }
}

test "each manifest builds on the one before, and an offset may go down" {
  var aligner = start(depots, carrying, storage()).aligner
  _ = aligner.next_manifest(13, "d2=950")
  _ = aligner.report(:manifest_stored(13))
  expect aligner.next_manifest(14, "d4=5") == depot_manifest(14, "d4=5 d2=950 d1=1200")
  _ = aligner.report(:manifest_stored(14))
  expect aligner.next_manifest(15, "d1=1100") == depot_manifest(15, "d1=1100 d4=5 d2=950")
}

test "nothing is carried unless the setting is on" {
  settings = each(Settings { timeout: 10s }, Settings { ..carrying, carry_positions: false })
  var aligner = start(depots, settings, storage()).aligner
  expect aligner.next_manifest(13, "d2=950") == depot_manifest(13, "d2=950", south: "")
}

test "a position is carried where a plan moved it, and not at all if it was retired" {
  stages = pipeline(["north", "south", "east"], "tally")
  changes: List<Change> = [
    :add("east"),
    :move("north", "d2", "east"),
    :retire("south", "d3"),
    :rename("count", "tally"),
  ]
  var aligner = start_with_plan(stages, carrying, storage(), Plan { version: 1, changes }).aligner
  thirteen = aligner.next_manifest(13, stages: stages)
  expect thirteen.version == 1
  expect thirteen.positions == Map.of_pairs([
    ("north", positions("d1=1200")),
    ("east", positions("d2=900")),
    ("south", []),
    ("tally", []),
  ])
}

test "positions follow a swap of names, and a plan of version 0 then stops the old pipeline" {
  swaps = Plan { version: 1, changes: [:rename("north", "south"), :rename("south", "north")] }
  var aligner = start_with_plan(depots, carrying, storage(), swaps).aligner
  thirteen = aligner.next_manifest(13)
  expect thirteen == Manifest { ..depot_manifest(13, "d3=50", south: "d1=1200 d2=900"), version: 1 }

  stored = Stored { manifests: [thirteen] }
  unchanged = Plan { version: 0, changes: [] }
  expect start_with_plan(depots, carrying, stored, unchanged) fails :wrong_version(1)
  expect start_with_plan(depots, carrying, storage(), unchanged).actions == [:commit(12)]
  expect start(depots, carrying, stored).resume_from == thirteen
}

test "two stages that use one partition's name each keep their own offset" {
  var aligner = start(depots, carrying, Stored {}).aligner
  _ = aligner.report(:begin(0s))
  _ = save_stages(edit aligner, depots, 1, depot_manifest(1, "p=1", south: "p=7").positions)
  expect aligner.report(:manifest_stored(1)) == [:commit(1)]
  expect aligner.next_manifest(2, "p=2") == depot_manifest(2, "p=2", south: "p=7")
}

test "a second report is compared with the first as they were listed" {
  var aligner = start(depots, carrying, storage()).aligner
  _ = aligner.report(:begin(0s))
  repeats = positions("d2=950 d2=960")
  expect aligner.report(:saved("north", 13, repeats)) fails :repeated_partition("north", "d2")
  for _ in 0..2 {
    expect aligner.report(:saved("north", 13, positions("d2=950"))) == []
  }

  in_full = positions("d2=950 d1=1200")
  expect aligner.report(:saved("north", 13, in_full)) fails :already_saved("north", 13)
  expect save_stages(edit aligner, all_but_north, 13) == depot_manifest(13, "d2=950 d1=1200")
}

test "a stage that was given two offsets for one partition has to say which is right" {
  var aligner = start(depots, carrying, storage("d2=900 d1=1200 d1=5 d2=7 d2=900 d4=1")).aligner
  _ = aligner.report(:begin(0s))
  for (listed, named) in [("", "d2"), ("d2=7", "d1"), ("d4=1 d4=1", "d4")] {
    saved = positions(listed)
    expect aligner.report(:saved("north", 13, saved)) fails :repeated_partition("north", named)
  }

  expect aligner.report(:saved("north", 13, positions("d1=1200 d2=7"))) == []
  expect save_stages(edit aligner, all_but_north, 13) == depot_manifest(13, "d1=1200 d2=7 d4=1")
  _ = aligner.report(:manifest_stored(13))
  expect aligner.next_manifest(14) == depot_manifest(14, "d1=1200 d2=7 d4=1")
}

test "a position that a stage was given twice is carried once" {
  var aligner = start(depots, carrying, storage("d1=1200 d2=900 d1=1200")).aligner
  expect aligner.next_manifest(13) == depot_manifest(13, "d1=1200 d2=900")
}

// Has north list these for a checkpoint that times out, either before or after it does.
fn Aligner.list_in_vain(edit self, checkpoint: Checkpoint, north: Str, is_late: Bool) {
  _ = @report(:begin(0s))
  if is_late { _ = @report(:tick(10s)) }
  _ = @report(:saved("north", checkpoint, positions(north)))
  _ = @report(:tick(10s))
}

test "an offset that was listed for an abandoned checkpoint needn't be listed again" {
  var aligner = start(depots, carrying, storage()).aligner
  aligner.list_in_vain(13, "d4=5 d2=950", is_late: each(false, true))
  expect aligner.next_manifest(14) == depot_manifest(14, "d1=1200 d2=950 d4=5")
}

test "an abandoned checkpoint that changed no offset leaves no trace" {
  var aligner = start(depots, carrying, storage()).aligner
  aligner.list_in_vain(13, "d2=900", is_late: each(false, true))
  expect aligner.next_manifest(14) == depot_manifest(14, "d1=1200 d2=900")
}

test "a slow snapshot counts while the next checkpoint is under way, but never undoes a later one" {
  var aligner = start(depots, carrying, storage()).aligner
  for _ in 13..=14 {
    _ = aligner.report(:begin(0s))
    _ = aligner.report(:tick(10s))
  }

  _ = aligner.report(:begin(0s))
  expect aligner.report(:saved("north", 14, positions("d2=960"))) == [:delete(14)]
  expect aligner.report(:saved("north", 13, positions("d2=950"))) == [:delete(13)]
  _ = aligner.report(:saved("north", 15, []))
  expect save_stages(edit aligner, all_but_north, 15) == depot_manifest(15, "d1=1200 d2=960")

  _ = aligner.report(:manifest_stored(15))
  _ = aligner.report(:saved("north", each(12, 13, 14, 15), positions("d2=1 d9=1")))
  expect aligner.next_manifest(16) == depot_manifest(16, "d1=1200 d2=960")
}

test "nothing is carried from an earlier run's snapshot, whose parcels are read again" {
  var aligner = start(depots, carrying, Stored { ..storage(), checkpoints: [13] }).aligner
  _ = aligner.report(:saved("north", each(12, 13), positions("d2=950")))
  expect aligner.next_manifest(14) == depot_manifest(14, "d1=1200 d2=900")
}

test "a late report settles an unclear offset, and one that it gives two for has to be listed" {
  var aligner = start(depots, carrying, storage("d1=1200 d1=5 d2=900")).aligner
  aligner.list_in_vain(13, "d1=1300 d2=950 d2=960", is_late: true)
  _ = aligner.report(:begin(0s))
  expect aligner.report(:saved("north", 14, [])) fails :repeated_partition("north", "d2")
  _ = aligner.report(:saved("north", 14, positions("d2=960")))
  expect save_stages(edit aligner, all_but_north, 14) == depot_manifest(14, "d2=960 d1=1300")
}

test "a stage that merged two keeps all their positions, and one listed before a save failed" {
  stages = pipeline(["south"])
  merge = Plan { version: 1, changes: [:rename("north", "south")] }
  var aligner = start_with_plan(stages, carrying, storage("d2=900 d1=1200"), merge).aligner
  _ = aligner.report(:begin(0s))
  _ = aligner.report(:saved("south", 13, positions("d1=1300")))
  _ = aligner.report(:save_failed("count", 13))

  _ = aligner.report(:begin(0s))
  fourteen = save_stages(edit aligner, stages, 14)
  expect fourteen.positions["south"] == positions("d2=900 d1=1300 d3=50")
  expect aligner.report(:manifest_stored(14)) == [:commit(14), :delete(12)]
}
