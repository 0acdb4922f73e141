import ./manifest { Manifest }
import ./tests/helpers { pipeline, positions, save_stages }

// Two depots feed a counter, which feeds a ledger.
const depots: List<Stage> = [
  Stage { name: "north", inputs: [] },
  Stage { name: "south", inputs: [] },
  Stage { name: "count", inputs: ["north", "south"] },
  Stage { name: "ledger", inputs: ["count"] },
]

const from_north = Input { stage: "count", from: "north" }
const from_south = Input { stage: "count", from: "south" }
const from_count = Input { stage: "ledger", from: "count" }

fn fresh(keep: KeepCount = 1) -> Aligner {
  start(depots, Settings { timeout: 10s, keep }, Stored {}).aligner
}

// Returns an aligner whose first checkpoint has just begun.
fn begun() -> Aligner {
  var aligner = fresh()
  _ = aligner.report(:begin(0s))
  aligner
}

const from_scan = Input { stage: "count", from: "scan" }

// Returns an aligner for a scanner and a counter, whose first checkpoint has just begun.
fn begun_pair() -> Aligner {
  var aligner = start(pipeline(["scan"]), Settings { timeout: 30s }, Stored {}).aligner
  _ = aligner.report(:begin(0s))
  aligner
}

fn Aligner.deliver_markers(edit self, checkpoint: Checkpoint) {
  for input in [from_north, from_south, from_count] {
    _ = @report(:marker_arrived(input, checkpoint))
  }
}

// Takes a whole checkpoint, and returns the actions that follow its completion.
fn Aligner.complete(edit self, checkpoint: Checkpoint) -> List<Action> {
  _ = @report(:begin(0s))
  _ = save_stages(edit self, depots, checkpoint)
  @report(:manifest_stored(checkpoint))
}

fn Aligner.refusal_of(edit self, event: Event) -> Refusal? {
  _ = @report(event) catch refusal { return refusal }
  none
}

fn Aligner.expect_strangers_refused(edit self) {
  for checkpoint in u64(0)..=3 {
    expect @refusal_of(:saved("west", checkpoint, [])) == :unknown_stage("west")
    expect @refusal_of(:save_failed("west", checkpoint)) == :unknown_stage("west")

    // An unknown sender, an unknown reader, and two stages with no stream in that direction.
    for (stage, from) in [("count", "west"), ("west", "north"), ("north", "count")] {
      input = Input { stage, from }
      expect @refusal_of(:marker_arrived(input, checkpoint)) == :unknown_input(input)
      expect @refusal_of(:input_ended(input)) == :unknown_input(input)
    }
  }
}

test "a checkpoint begins at the sources, and only one is under way at a time" {
  var aligner = fresh()
  expect aligner.report(:begin(0s)) == [:save("north", 1), :save("south", 1)]
  expect aligner.report(:begin(0s)) fails :busy(1)
}

test "an early marker pauses its input until the stage has been told to save" {
  var aligner = begun()
  (early, late) = each((from_north, from_south), (from_south, from_north))
  expect aligner.report(:marker_arrived(early, 1)) == [:pause(early)]
  expect aligner.report(:marker_arrived(late, 1)) == [:save("count", 1), :resume(early)]
  expect aligner.report(:marker_arrived(from_count, 1)) == [:save("ledger", 1)]
}

test "a marker that's reported twice counts once" {
  var aligner = begun()
  for input in [from_north, from_south] {
    _ = aligner.report(:marker_arrived(input, 1))
    expect aligner.report(:marker_arrived(input, 1)) == []
  }
}

test "a marker that nobody was told to send is refused" {
  var aligner = begun()
  expect aligner.report(:marker_arrived(from_north, 0)) fails :not_begun(0)
  expect aligner.report(:marker_arrived(from_north, 2)) fails :not_begun(2)
  expect aligner.report(:marker_arrived(from_count, 1)) fails :not_told_to_save("count", 1)

  shortcut = Input { stage: "ledger", from: "north" }
  expect aligner.report(:marker_arrived(shortcut, 1)) fails :unknown_input(_)
}

test "output is committed once every stage has saved and the manifest is stored" {
  var aligner = begun()
  aligner.deliver_markers(1)
  expect aligner.report(:saved("ledger", 1, [])) == []
  expect aligner.report(:saved("north", 1, positions("scans=40"))) == []
  expect aligner.report(:saved("count", 1, [])) == []
  expect aligner.report(:manifest_stored(1)) fails :no_manifest(1)

  listed: Map<Text, List<Position>> = Map.of_pairs([
    ("north", positions("scans=40")),
    ("south", positions("scans=7")),
    ("count", []),
    ("ledger", []),
  ])
  manifest = Manifest { checkpoint: 1, positions: listed }
  expect aligner.report(:saved("south", 1, positions("scans=7"))) == [:store_manifest(manifest)]
  expect aligner.report(:begin(0s)) fails :busy(1)

  expect aligner.report(:manifest_stored(2)) fails :no_manifest(2)
  expect aligner.report(:manifest_stored(1)) == [:commit(1)]
  expect aligner.report(:begin(0s)) == [:save("north", 2), :save("south", 2)]
}

test "a snapshot that nobody asked for is refused" {
  var aligner = begun()
  _ = aligner.report(:marker_arrived(from_north, 1))
  expect aligner.report(:saved("count", 1, [])) fails :not_told_to_save("count", 1)
  expect aligner.report(:saved("north", 2, [])) fails :not_begun(2)
  expect aligner.report(:saved("west", 1, [])) fails :unknown_stage("west")
}

test "a report about a stage or an input that doesn't exist is refused, and disturbs nothing" {
  var aligner = fresh()
  _ = aligner.complete(1)
  aligner.expect_strangers_refused()

  _ = aligner.report(:begin(0s))
  _ = aligner.report(:marker_arrived(from_north, 2))
  aligner.expect_strangers_refused()
  expect aligner.report(:marker_arrived(from_south, 2)) == [:save("count", 2), :resume(from_north)]

  _ = save_stages(edit aligner, depots, 2)
  aligner.expect_strangers_refused()
  expect aligner.report(:manifest_stored(2)) == [:commit(2), :delete(1)]
}

test "a failed save of a checkpoint that hasn't begun is refused" {
  var aligner = begun()
  expect aligner.report(:save_failed("north", 0)) fails :not_begun(0)
  expect aligner.report(:save_failed("north", 2)) fails :not_begun(2)
}

test "a snapshot may be reported again, but not with other positions" {
  var aligner = begun()
  _ = save_stages(edit aligner, depots, 1)
  expect aligner.report(:saved("north", 1, [])) == []
  expect aligner.report(:saved("north", 1, positions("scans=41"))) fails :already_saved("north", 1)
}

test "two positions for one partition are refused, and the stage may report again" {
  var aligner = begun_pair()
  repeats = positions("a=1 b=2 b=2 a=3")
  expect aligner.report(:saved("scan", 1, repeats)) fails :repeated_partition("scan", "b")

  scan = positions("a=3 A=2")
  expect aligner.report(:saved("scan", 1, scan)) == []
  expect aligner.report(:marker_arrived(from_scan, 1)) == [:save("count", 1)]

  count = positions("a=7")
  manifest = Manifest { checkpoint: 1, positions: Map.of_pairs([("scan", scan), ("count", count)]) }
  expect aligner.report(:saved("count", 1, count)) == [:store_manifest(manifest)]
}

test "a repeated partition matters only in a snapshot that would count, and the deadline runs on" {
  var aligner = begun_pair()
  repeats = positions("a=1 a=2")
  expect aligner.report(:saved("count", 1, repeats)) fails :not_told_to_save("count", 1)
  expect aligner.report(:saved("scan", 1, repeats)) fails :repeated_partition("scan", "a")
  expect aligner.report(:tick(30s)) == [:abandoned(1, :timed_out(["count", "scan"])), :delete(1)]
  expect aligner.report(:saved("scan", 1, repeats)) == [:delete(1)]
}

test "a repeated partition from a stage that has saved is treated as any other second report" {
  var aligner = begun_pair()
  repeats = positions("a=1 a=1")
  _ = aligner.report(:saved("scan", 1, repeats[..1]))
  expect aligner.report(:saved("scan", 1, repeats)) fails :already_saved("scan", 1)

  _ = aligner.report(:marker_arrived(from_scan, 1))
  _ = aligner.report(:saved("count", 1, []))
  expect aligner.report(:manifest_stored(1)) == [:commit(1)]
  expect aligner.report(:saved("scan", 1, repeats)) == []
}

test "a complete checkpoint is deleted only when enough later ones are complete" {
  var aligner = fresh(keep: 2)
  expect aligner.latest_complete() is none
  expect aligner.complete(1) == [:commit(1)]
  expect aligner.complete(2) == [:commit(2)]
  expect aligner.complete(3) == [:commit(3), :delete(1)]
  expect aligner.complete(4) == [:commit(4), :delete(2)]
  expect aligner.latest_complete() == 4
}

test "repeated reports about a complete checkpoint do nothing" {
  var aligner = fresh()
  _ = aligner.complete(1)
  expect aligner.report(:manifest_stored(1)) == []
  expect aligner.report(:saved("north", 1, [])) == []
  expect aligner.report(:marker_arrived(from_north, 1)) == []
}

test "a late report deletes no checkpoint that's kept, and only its own if that's gone" {
  var aligner = fresh(keep: 3)
  for checkpoint in u64(1)..=2 { _ = aligner.complete(checkpoint) }
  _ = aligner.report(:begin(0s))
  _ = aligner.report(:save_failed("north", 3))
  for checkpoint in u64(4)..=5 { _ = aligner.complete(checkpoint) }
  if each(false, true) { _ = aligner.report(:begin(0s)) }

  for kept in [u64(2), 4, 5] {
    expect aligner.report(:saved("north", kept, [])) == []
    expect aligner.report(:save_failed("north", kept)) fails :already_saved("north", _)
    expect aligner.report(:manifest_stored(kept)) == []
    expect aligner.report(:marker_arrived(from_north, kept)) == []
  }

  for gone in [u64(1), 3] {
    expect aligner.report(:saved("north", gone, [])) == [:delete(gone)]
    expect aligner.report(:save_failed("north", gone)) == [:delete(gone)]
    expect aligner.report(:manifest_stored(gone)) fails :no_manifest(_)
    expect aligner.report(:marker_arrived(from_north, gone)) == []
  }
}

test "a slow checkpoint is abandoned at its deadline, and its paused inputs resume" {
  var aligner = fresh()
  _ = aligner.report(:begin(5s))
  _ = aligner.report(:saved("north", 1, []))
  _ = aligner.report(:marker_arrived(from_north, 1))
  expect aligner.deadline() == 15s
  for now in [-1h, 15s - 1us] { expect aligner.report(:tick(now)) == [] }

  expect aligner.report(:tick(15s))
    == [:abandoned(1, :timed_out(["count", "ledger", "south"])), :resume(from_north), :delete(1)]
  expect aligner.deadline() is none
  expect aligner.report(:tick(16s)) == []
}

test "a timeout that's as good as forever doesn't wrap around" {
  forever = Duration.from_ms(Int.max_value())
  var aligner = start(depots, Settings { timeout: forever }, Stored {}).aligner
  _ = aligner.report(:begin(24h))
  expect aligner.deadline() == forever
  expect aligner.report(:tick(48h)) == []
}

test "a failed save abandons the checkpoint, and the one before it stays" {
  var aligner = fresh()
  _ = aligner.complete(1)
  _ = aligner.report(:begin(0s))
  _ = aligner.report(:saved("north", 2, []))
  _ = aligner.report(:marker_arrived(from_north, 2))

  stage = each("north", "south", "ledger")
  expect aligner.report(:save_failed(stage, 2))
    == [:abandoned(2, :save_failed(stage)), :resume(from_north), :delete(2)]
  expect aligner.latest_complete() == 1
  expect aligner.complete(3) == [:commit(3), :delete(1)]
}

test "what's left of an abandoned checkpoint doesn't disturb the next" {
  var aligner = begun()
  _ = aligner.report(:tick(10s))
  _ = aligner.report(:begin(10s))
  _ = aligner.report(:marker_arrived(from_north, 2))

  expect aligner.report(:marker_arrived(from_south, 1)) == []
  expect aligner.report(:saved("south", 1, [])) == [:delete(1)]
  expect aligner.report(:save_failed("north", 1)) == [:delete(1)]
  expect aligner.report(:manifest_stored(1)) fails :no_manifest(1)
  expect aligner.report(:marker_arrived(from_south, 2)) == [:save("count", 2), :resume(from_north)]
}

test "a checkpoint can't be abandoned once its manifest may be in storage" {
  var aligner = begun()
  _ = save_stages(edit aligner, depots, 1)
  expect aligner.deadline() is none
  expect aligner.report(:tick(24h)) == []
  expect aligner.report(:save_failed("count", 1)) fails :already_saved("count", 1)
  expect aligner.report(:manifest_stored(1)) == [:commit(1)]
  expect aligner.report(:save_failed("count", 1)) fails :already_saved("count", 1)
}

test "a stage saves when the last input that it awaits ends" {
  var aligner = begun()
  _ = aligner.report(:marker_arrived(from_north, 1))
  expect aligner.report(:input_ended(from_south)) == [:save("count", 1), :resume(from_north)]
  expect aligner.report(:input_ended(from_south)) == []
}

test "a stage that was told to save isn't told again when its inputs end" {
  var aligner = begun()
  aligner.deliver_markers(1)
  for stage in depots[..each(0..=depots.size)] { _ = aligner.report(:saved(stage.name, 1, [])) }

  for input in [from_north, from_south, from_count] {
    expect aligner.report(:input_ended(input)) == []
  }
}

test "later checkpoints don't wait for an input that has ended" {
  var aligner = fresh()
  expect aligner.report(:input_ended(from_south)) == []
  _ = aligner.report(:begin(0s))
  expect aligner.report(:marker_arrived(from_south, 1)) fails :marker_after_end(_)
  expect aligner.report(:marker_arrived(from_north, 1)) == [:save("count", 1)]
}

test "an input that ends while it's paused is still resumed" {
  var aligner = begun()
  _ = aligner.report(:marker_arrived(from_north, 1))
  expect aligner.report(:input_ended(from_north)) == []
  expect aligner.report(:marker_arrived(from_south, 1)) == [:save("count", 1), :resume(from_north)]
}

test "a finished pipeline can take a last checkpoint, to commit the rest of its output" {
  var aligner = fresh()
  for input in [from_north, from_south, from_count] { _ = aligner.report(:input_ended(input)) }
  expect aligner.report(:begin(0s)) == depots.map(stage => Action.save(stage.name, 1))
}
