import ./aligner { Aligner, Settings, start, start_with_plan }
import ./manifest { Manifest }
import ./plan { Change, Plan }
import ./protocol { Checkpoint }
import ./recovery { Stored }
import ./topology { Input, Stage }

const carrying = Settings { timeout: 10s, carry_positions: true }

// Returns some sources, and a counter that reads them all.
fn pipeline(sources: List<Text>, counter: Str) -> List<Stage> {
  sources.map(name => Stage { name, inputs: [] }) + [Stage { name: counter, inputs: sources }]
}

const depots = pipeline(["north", "south"], "count")

// Reads a list such as "d1=1200 d2=900".
fn positions(text: Str) -> List<Position> {
  text.words().map(word => {
    (partition, digits) = word.cut('=')
    Position { partition, offset: digits?.to_u64() else panic("no offset") }
  })
}

fn manifest_of(checkpoint: Checkpoint, north: Str, south: Str = "d3=50") -> Manifest {
  lists: List<(Text, Text)> = [("north", north), ("south", south), ("count", "")]
  Manifest { checkpoint, positions: Map.of(lists, ((stage, text)) => (stage, positions(text))) }
}

fn storage(north: Str = "d1=1200 d2=900") -> Stored {
  Stored { manifests: [manifest_of(12, north)] }
}

// Has each stage but north save with no positions, and returns the manifest.
fn Aligner.save_others(edit self, checkpoint: Checkpoint, stages: [Stage] = depots) -> Manifest {
  for stage in stages.filter(stage => stage.name != "north") {
    for from in stage.inputs {
      _ = @report(:marker_arrived(Input { stage: stage.name, from }, checkpoint))
    }

    if @report(:saved(stage.name, checkpoint, [])) is [:store_manifest(manifest)] {
      return manifest
    }
  }

  panic("no manifest")
}

// Begins a checkpoint for which only north lists positions, and returns its manifest.
fn Aligner.next_manifest(
  edit self,
  checkpoint: Checkpoint,
  north: Str = "",
  stages: [Stage] = depots,
) -> Manifest {
  _ = @report(:begin(0s))
  _ = @report(:saved("north", checkpoint, positions(north)))
  @save_others(checkpoint, stages)
}

test "the partitions that a stage leaves out follow those that it lists, and a restart has them" {
  var aligner = start(depots, carrying, storage()).aligner
  thirteen = aligner.next_manifest(13, "d2=950")
  expect thirteen == manifest_of(13, "d2=950 d1=1200")
  expect aligner.report(:manifest_stored(13)) == [:commit(13), :delete(12)]

  settings = Settings { ..carrying, carry_positions: each(true, false) }
  again = start(depots, settings, Stored { manifests: [Manifest.decode(thirteen.encode())] })
  for stage, stored in thirteen.positions { expect again.assignments[stage].positions == stored }
}

test "each manifest builds on the one before, and an offset may go down" {
  var aligner = start(depots, carrying, storage()).aligner
  _ = aligner.next_manifest(13, "d2=950")
  _ = aligner.report(:manifest_stored(13))
  expect aligner.next_manifest(14, "d4=5") == manifest_of(14, "d4=5 d2=950 d1=1200")
  _ = aligner.report(:manifest_stored(14))
  expect aligner.next_manifest(15, "d1=1100") == manifest_of(15, "d1=1100 d4=5 d2=950")
}

test "nothing is carried unless the setting is on" {
  settings = each(Settings { timeout: 10s }, Settings { ..carrying, carry_positions: false })
  var aligner = start(depots, settings, storage()).aligner
  expect aligner.next_manifest(13, "d2=950") == manifest_of(13, "d2=950", south: "")
}

test "a position is carried where a plan moved it, and not at all if it was retired" {
  stages = pipeline(["north", "south", "east"], "tally")
  changes: List<Change> = [
    :add("east"),
    :move("north", "d2", "east"),
    :retire("south", "d3"),
    :rename("count", "tally"),
  ]
  var aligner = start_with_plan(stages, carrying, storage(), Plan { version: 1, changes }).aligner
  thirteen = aligner.next_manifest(13, stages: stages)
  expect thirteen.version == 1
  expect thirteen.positions == Map.of_pairs([
    ("north", positions("d1=1200")),
    ("east", positions("d2=900")),
    ("south", []),
    ("tally", []),
  ])
}

test "positions follow a swap of names, and a plan of version 0 then stops the old pipeline" {
  swaps = Plan { version: 1, changes: [:rename("north", "south"), :rename("south", "north")] }
  var aligner = start_with_plan(depots, carrying, storage(), swaps).aligner
  thirteen = aligner.next_manifest(13)
  expect thirteen == Manifest { ..manifest_of(13, "d3=50", south: "d1=1200 d2=900"), version: 1 }

  stored = Stored { manifests: [thirteen] }
  unchanged = Plan { version: 0, changes: [] }
  expect start_with_plan(depots, carrying, stored, unchanged) fails :wrong_version(1)
  expect start_with_plan(depots, carrying, storage(), unchanged).actions == [:commit(12)]
  expect start(depots, carrying, stored).resume_from == thirteen
}

test "two stages that use one partition's name each keep their own offset" {
  var aligner = start(depots, carrying, Stored {}).aligner
  _ = aligner.report(:begin(0s))
  for (from, listed) in [("north", "p=1"), ("south", "p=7")] {
    _ = aligner.report(:saved(from, 1, positions(listed)))
    _ = aligner.report(:marker_arrived(Input { stage: "count", from }, 1))
  }

  _ = aligner.report(:saved("count", 1, []))
  expect aligner.report(:manifest_stored(1)) == [:commit(1)]
  expect aligner.next_manifest(2, "p=2") == manifest_of(2, "p=2", south: "p=7")
}

test "a second report is compared with the first as they were listed" {
  var aligner = start(depots, carrying, storage()).aligner
  _ = aligner.report(:begin(0s))
  repeats = positions("d2=950 d2=960")
  expect aligner.report(:saved("north", 13, repeats)) fails :repeated_partition("north", "d2")
  for _ in 0..2 {
    expect aligner.report(:saved("north", 13, positions("d2=950"))) == []
  }

  in_full = positions("d2=950 d1=1200")
  expect aligner.report(:saved("north", 13, in_full)) fails :already_saved("north", 13)
  expect aligner.save_others(13) == manifest_of(13, "d2=950 d1=1200")
}

test "a stage that was given two offsets for one partition has to say which is right" {
  var aligner = start(depots, carrying, storage("d2=900 d1=1200 d1=5 d2=7 d2=900 d4=1")).aligner
  _ = aligner.report(:begin(0s))
  for (listed, named) in [("", "d2"), ("d2=7", "d1"), ("d4=1 d4=1", "d4")] {
    saved = positions(listed)
    expect aligner.report(:saved("north", 13, saved)) fails :repeated_partition("north", named)
  }

  expect aligner.report(:saved("north", 13, positions("d1=1200 d2=7"))) == []
  expect aligner.save_others(13) == manifest_of(13, "d1=1200 d2=7 d4=1")
  _ = aligner.report(:manifest_stored(13))
  expect aligner.next_manifest(14) == manifest_of(14, "d1=1200 d2=7 d4=1")
}

test "a position that a stage was given twice is carried once" {
  var aligner = start(depots, carrying, storage("d1=1200 d2=900 d1=1200")).aligner
  expect aligner.next_manifest(13) == manifest_of(13, "d1=1200 d2=900")
}

// Has north list these for a checkpoint that times out, either before or after it does.
fn Aligner.list_in_vain(edit self, checkpoint: Checkpoint, north: Str, is_late: Bool) {
  _ = @report(:begin(0s))
  if is_late { _ = @report(:tick(10s)) }
  _ = @report(:saved("north", checkpoint, positions(north)))
  _ = @report(:tick(10s))
}

test "an offset that was listed for an abandoned checkpoint needn't be listed again" {
  var aligner = start(depots, carrying, storage()).aligner
  aligner.list_in_vain(13, "d4=5 d2=950", is_late: each(false, true))
  expect aligner.next_manifest(14) == manifest_of(14, "d1=1200 d2=950 d4=5")
}

test "an abandoned checkpoint that changed no offset leaves no trace" {
  var aligner = start(depots, carrying, storage()).aligner
  aligner.list_in_vain(13, "d2=900", is_late: each(false, true))
  expect aligner.next_manifest(14) == manifest_of(14, "d1=1200 d2=900")
}

test "a slow snapshot counts while the next checkpoint is under way, but never undoes a later one" {
  var aligner = start(depots, carrying, storage()).aligner
  for _ in 13..=14 {
    _ = aligner.report(:begin(0s))
    _ = aligner.report(:tick(10s))
  }

  _ = aligner.report(:begin(0s))
  expect aligner.report(:saved("north", 14, positions("d2=960"))) == [:delete(14)]
  expect aligner.report(:saved("north", 13, positions("d2=950"))) == [:delete(13)]
  _ = aligner.report(:saved("north", 15, []))
  expect aligner.save_others(15) == manifest_of(15, "d1=1200 d2=960")

  _ = aligner.report(:manifest_stored(15))
  _ = aligner.report(:saved("north", each(12, 13, 14, 15), positions("d2=1 d9=1")))
  expect aligner.next_manifest(16) == manifest_of(16, "d1=1200 d2=960")
}

test "nothing is carried from an earlier run's snapshot, whose parcels are read again" {
  var aligner = start(depots, carrying, Stored { ..storage(), checkpoints: [13] }).aligner
  _ = aligner.report(:saved("north", each(12, 13), positions("d2=950")))
  expect aligner.next_manifest(14) == manifest_of(14, "d1=1200 d2=900")
}

test "a late report settles an unclear offset, and one that it gives two for has to be listed" {
  var aligner = start(depots, carrying, storage("d1=1200 d1=5 d2=900")).aligner
  aligner.list_in_vain(13, "d1=1300 d2=950 d2=960", is_late: true)
  _ = aligner.report(:begin(0s))
  expect aligner.report(:saved("north", 14, [])) fails :repeated_partition("north", "d2")
  _ = aligner.report(:saved("north", 14, positions("d2=960")))
  expect aligner.save_others(14) == manifest_of(14, "d2=960 d1=1300")
}

test "a stage that merged two keeps all their positions, and one listed before a save failed" {
  stages = pipeline(["south"], "count")
  merge = Plan { version: 1, changes: [:rename("north", "south")] }
  var aligner = start_with_plan(stages, carrying, storage("d2=900 d1=1200"), merge).aligner
  _ = aligner.report(:begin(0s))
  _ = aligner.report(:saved("south", 13, positions("d1=1300")))
  _ = aligner.report(:save_failed("count", 13))

  _ = aligner.report(:begin(0s))
  expect aligner.save_others(14, stages).positions["south"] == positions("d2=900 d1=1300 d3=50")
  expect aligner.report(:manifest_stored(14)) == [:commit(14), :delete(12)]
}
