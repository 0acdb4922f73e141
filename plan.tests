import ./aligner { Settings, Start, start, start_with_plan }
import ./assignment { Assignment }
import ./manifest { Position }
import ./protocol { Checkpoint }
import ./recovery { Stored }
import ./tests/helpers { pipeline, save_stages }
import ./topology { Stage }

const settings = Settings { timeout: 10s }
const d1 = Position { partition: "d1", offset: 1200 }
const d2 = Position { partition: "d2", offset: 900 }
const d3 = Position { partition: "d3", offset: 50 }

const old_stages = pipeline(["north", "south"])
const new_stages = pipeline(["north", "south", "east"], "tally")
const without_north = pipeline(["south"])

const expansion: List<Change> = [
  :add("east"),
  :move("north", "d2", "east"),
  :rename("count", "tally"),
]

// Returns the old pipeline's manifest.
fn twelve(
  north: List<Position> = [d1, d2],
  south: List<Position> = [d3],
  version: Version = 0,
) -> Manifest {
  positions: Map<Text, List<Position>> =
    Map.of_pairs([("south", south), ("north", north), ("count", [])])
  Manifest { checkpoint: 12, version, positions }
}

fn deploy(
  stages: [Stage],
  changes: List<Change>,
  manifests: List<Manifest> = [twelve()],
  version: Version = 1,
) -> Start {
  start_with_plan(stages, settings, Stored { manifests }, Plan { version, changes })
}

fn gets(snapshots: List<Text>, positions: List<Position> = []) -> Assignment {
  Assignment { snapshots, positions }
}

// Has each stage save the positions that it was given, and returns the manifest.
fn Start.save_as_given(edit self, stages: [Stage], checkpoint: Checkpoint) -> Manifest {
  given = Map.of(stages, stage => (stage.name, @assignments[stage.name].positions))
  save_stages(edit @aligner, stages, checkpoint, given)
}

test "a deploy adds a stage, moves a position to it and renames another" {
  var started = deploy(new_stages, expansion)
  expect started.resume_from == twelve() and started.actions == [:commit(12)]
  expect started.assignments == Map.of_pairs([
    ("north", gets(["north"], [d1])),
    ("south", gets(["south"], [d3])),
    ("east", gets([], [d2])),
    ("tally", gets(["count"])),
  ])

  _ = started.aligner.report(:begin(0s))
  expect started.aligner.report(:saved("count", 13, [])) fails :unknown_stage("count")
  thirteen = started.save_as_given(new_stages, 13)
  expect thirteen.checkpoint == 13 and thirteen.version == 1
  expect thirteen.positions.keys().sorted() == ["east", "north", "south", "tally"]
  expect started.aligner.report(:manifest_stored(13)) == [:commit(13), :delete(12)]
}

test "until a deploy's first manifest is stored, either pipeline can restart" {
  stored = Stored { manifests: [twelve()], checkpoints: [12, 13] }
  again = start_with_plan(new_stages, settings, stored, Plan { version: 1, changes: expansion })
  expect again.assignments == deploy(new_stages, expansion).assignments
  expect again.actions == [:commit(12), :delete(13)]
  expect start(old_stages, settings, stored).resume_from == twelve()
}

test "once a deploy's first manifest is stored, its plan doesn't apply again" {
  var started = deploy(new_stages, expansion)
  _ = started.aligner.report(:begin(0s))
  manifests = [twelve(), started.save_as_given(new_stages, 13)]

  var again = each(
    deploy(new_stages, expansion, manifests),
    start(new_stages, settings, Stored { manifests }),
  )
  expect again.actions == [:commit(13), :delete(12)]
  expect again.assignments == Map.of_pairs([
    ("north", gets(["north"], [d1])),
    ("south", gets(["south"], [d3])),
    ("east", gets(["east"], [d2])),
    ("tally", gets(["tally"])),
  ])

  _ = again.aligner.report(:begin(0s))
  expect again.save_as_given(new_stages, 14).version == 1
  expect deploy(new_stages, expansion, manifests, version: 3) fails :wrong_version(1)
}

test "stages can swap names, but only once" {
  swaps: List<Change> = [:rename("north", "south"), :rename("south", "north")]
  swapped = deploy(old_stages, swaps).assignments
  expect swapped["north"] == gets(["south"], [d3]) and swapped["south"] == gets(["north"], [d1, d2])

  kept = deploy(old_stages, swaps, [twelve(version: 1)]).assignments
  expect kept["north"] == gets(["north"], [d1, d2]) and kept["south"] == gets(["south"], [d3])
  expect deploy(old_stages, swaps, [twelve(), twelve(version: 1)]) fails :conflicting_manifests(12)
}

test "a plan applies only to the version before its own, and versions don't wrap" {
  last = u64.max_value()
  bad: List<Change> = [:remove("west")]
  wrong: List<(Version, Version)> = [(0, 2), (1, 0), (2, 1), (last, 0), (0, last)]
  for (stored, planned) in wrong {
    expect deploy(old_stages, bad, [twelve(version: stored)], planned) fails :wrong_version(stored)
  }

  expect deploy(old_stages, bad, [twelve(version: last - 1)], last) fails :bad_change(0)
  expect deploy(old_stages, bad, [twelve(version: 0)], 0) fails :bad_change(0)
  same = each(1, last)
  expect deploy(old_stages, bad, [twelve(version: same)], same).actions == [:commit(12)]
}

test "a plan of version 0 is refused if it has changes, which could never be made" {
  swaps: List<Change> = [:rename("north", "south"), :rename("south", "north")]
  expect deploy(old_stages, swaps, [twelve([d2])], version: 0) fails :bad_change(0)
  expect deploy(old_stages, swaps, [], version: 0) fails :bad_change(0)
  expect deploy(new_stages, expansion, version: 0) fails :bad_change(0)

  expect deploy([], swaps, [], version: 0) fails :no_stages
  expect deploy(old_stages, swaps, [twelve(), twelve([d2])], 0) fails :conflicting_manifests(12)
  expect deploy(old_stages, swaps, [twelve([d2], version: 1)], 0) fails :wrong_version(1)

  expect deploy(old_stages, [], [twelve([d2])], version: 0).assignments["north"].positions == [d2]
  expect deploy(old_stages, swaps, [twelve([d2])]).assignments["north"].positions == [d3]
}

test "a plan that's ignored excuses no stage" {
  applied: List<Manifest> = [twelve(version: 1)]
  expect deploy(new_stages, expansion, applied) fails :stage_added("east")
  expect deploy(without_north, [:rename("north", "south")], applied) fails :stage_removed("north")
}

test "a bad pipeline and conflicting manifests come before a wrong version" {
  manifests = [twelve(version: 7), twelve(version: 8)]
  expect deploy([], [], manifests) fails :no_stages
  expect deploy(old_stages, [], manifests) fails :conflicting_manifests(12)
}

test "a stage can merge snapshots, unless two have the same partition" {
  merge: List<Change> = [:rename("north", "south")]
  expect deploy(without_north, merge).assignments["south"] == gets(["north", "south"], [d1, d2, d3])

  overlapping = twelve(south: [Position { partition: "d2", offset: 7 }])
  expect deploy(without_north, merge, [overlapping]) fails :partition_clash("south", "d2")
  resolved = deploy(without_north, merge + [:retire("south", "d2")], [overlapping])
  expect resolved.assignments["south"].positions == [d1, d2]
  expect deploy(without_north, merge, [twelve([d2, d1], [d2, d1])]) fails :partition_clash(
    "south",
    "d1",
  )
}

test "a stage that's gone has to be removed, and its positions mustn't be lost" {
  expect deploy(without_north, []) fails :stage_removed("north")
  manifest = each(twelve(), twelve([d2, d1]))
  expect deploy(without_north, [:remove("north")], [manifest]) fails :position_lost("north", "d1")

  changes: List<Change> = [:remove("north"), :move("north", "d1", "south"), :retire("north", "d2")]
  expect deploy(without_north, changes[..2], [manifest]) fails :position_lost("north", "d2")
  started = deploy(without_north, changes, [manifest])
  expect started.actions == [:commit(12)]
    and started.assignments["south"] == gets(["south"], [d1, d3])
}

test "a position has to be there, and is decided only once" {
  expect deploy(old_stages, [:move("north", "d9", "south")]) fails :bad_change(0)
  expect deploy(old_stages, [:move("north", "d1", "west")]) fails :bad_change(0)
  expect deploy(old_stages, [:retire("north", "d3")]) fails :bad_change(0)
  expect deploy(old_stages, [
    :move("north", "d1", "south"),
    :retire("north", "d1"),
  ]) fails :bad_change(1)
}

test "moving a position to a new stage doesn't add it" {
  expect deploy(new_stages, expansion[1..]) fails :stage_added("east")
}

test "the positions of a repeated partition stay together" {
  again = Position { ..d1, offset: 5 }
  manifests = [twelve([d1, d2, again])]
  moved = deploy(old_stages, [:move("north", "d1", "south")], manifests).assignments
  expect moved["north"].positions == [d2] and moved["south"].positions == [d1, again, d3]
  expect deploy(old_stages, [:retire("north", "d1")], manifests).assignments["north"].positions
    == [d2]
}

test "a stage can be added only if it gets no snapshot" {
  expect deploy(old_stages, [:add("count")]) fails :bad_change(0)
  expect deploy(old_stages, [:add("count"), :remove("count")]).assignments["count"] == gets([])
  expect deploy(old_stages, [:remove("count")]) fails :stage_added("count")
  expect deploy(old_stages, [:add("count"), :remove("count"), :add("count")]) fails :bad_change(2)

  renamed = pipeline(["north", "south"], "tally")
  expect deploy(renamed, [
    :add("tally"),
    :rename(each("count", "west"), "tally"),
  ]) fails :bad_change(0)
}

test "with empty storage, the changes are ignored and the first manifest has the plan's version" {
  changes: List<Change> = each(
    [:move("north", "d9", "south")],
    [:move("north", "d1", "south"), :retire("north", "d1")],
    [:add("count")],
    [:add("count"), :remove("count")],
  )
  var first = deploy(old_stages, changes, [])
  expect first.resume_from is none and first.actions == []
  expect first.assignments == Map.of(old_stages, stage => (stage.name, gets([])))

  _ = first.aligner.report(:begin(0s))
  expect first.save_as_given(old_stages, 1).version == 1
}

test "a plan that sends everything where it would have gone changes only the version" {
  changes: List<Change> = each([], [:rename("north", "north"), :move("north", "d1", "north")])
  var started = deploy(old_stages, changes, [twelve([d2, d1])])
  expect started.actions == [:commit(12)]
  expect started.assignments == Map.of_pairs([
    ("north", gets(["north"], [d2, d1])),
    ("south", gets(["south"], [d3])),
    ("count", gets(["count"])),
  ])

  _ = started.aligner.report(:begin(0s))
  expect started.save_as_given(old_stages, 13).version == 1
}

test "the first stage that's added, or else removed, is named with or without changes" {
  positions: Map<Text, List<Position>> =
    Map.of_pairs([("count", []), ("north", [d2, d1]), ("south", [d3])])
  stored = Stored { manifests: [Manifest { checkpoint: 12, positions }] }
  plan: Plan? = each(
    none,
    Plan { version: 1, changes: [] },
    Plan { version: 1, changes: [:rename("count", "count")] },
  )

  replaced = pipeline(["west", "east"])
  expect start_with_plan(replaced, settings, stored, plan) fails :stage_added("west")
  expect start_with_plan(pipeline([]), settings, stored, plan) fails :stage_removed("north")
}

test "a restart can resume from checkpoint 0, though no run begins one" {
  zero = Manifest { ..twelve([d2, d1]), checkpoint: 0 }
  var started = start(old_stages, settings, Stored { manifests: [zero] })
  expect started.actions == [:commit(0)]
  expect started.aligner.report(:manifest_stored(0)) == []
  expect started.aligner.report(:saved("north", 0, [])) fails :not_begun(0)

  expect started.aligner.report(:begin(0s)) == [:save("north", 1), :save("south", 1)]
  _ = started.save_as_given(old_stages, 1)
  expect started.aligner.report(:manifest_stored(1)) == [:commit(1), :delete(0)]
}
