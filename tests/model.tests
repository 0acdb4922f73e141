// Compares every answer with a plain model of the rules in README.md and NOTES.md. The pipelines in
// pipeline.tests do as they're told, but these events may be early, late, repeated or nonsense.

import random
import ../aligner { Aligner, Settings, start_with_plan }
import ../manifest { Manifest, Position, Version }
import ../plan { Plan }
import ../protocol { Action, Checkpoint, Event, Reason, Refusal }
import ../recovery { Stored }
import ../topology { Input, Stage }

const stages: List<Stage> = [
  Stage { name: "north", inputs: [] },
  Stage { name: "south", inputs: [] },
  Stage { name: "count", inputs: ["north", "south"] },
  Stage { name: "audit", inputs: ["north", "south", "count"] },
]

const names: List<Text> = stages.map(stage => stage.name)

const inputs: List<Input> =
  stages.flat_map(stage => stage.inputs.map(from => Input { stage: stage.name, from }))

type Answer = accepted(List<Action>) | refused(Refusal)

// What has been heard of the checkpoint that's under way.
type Attempt {
  began: Duration = 0s,
  markers: List<Input> = [],
  snapshots: Map<Text, List<Position>> = Map(),
}

type Model {
  settings: Settings,
  version: Version,
  latest: Checkpoint = 0,
  is_under_way: Bool = false,
  attempt: Attempt = Attempt {},
  ended: List<Input> = [],
  complete: List<Checkpoint> = [],
  // The positions of the latest complete checkpoint, and the reports that have counted since.
  had: Map<Text, List<Position>> = Map(),
  reports: List<Report> = [],
  // Reports up to this number are from an earlier run, or no newer than that checkpoint.
  settled: Checkpoint = 0,
}

type Report { stage: Text, checkpoint: Checkpoint, positions: List<Position> }

fn Model.is_current(self, checkpoint: Checkpoint) -> Bool {
  @is_under_way and checkpoint == @latest
}

fn Model.kept(self) -> List<Checkpoint> { @complete.last_items(@settings.keep) }

fn Model.unsaved(self) -> List<Text> { names.filter(name => not @attempt.snapshots.has(name)) }

fn Model.has_manifest(self, checkpoint: Checkpoint) -> Bool {
  @kept().has(checkpoint) or (@is_current(checkpoint) and @unsaved().is_empty())
}

fn Model.deadline(self) -> Duration? {
  if not @is_under_way or @unsaved().is_empty() { return none }
  @attempt.began + @settings.timeout
}

fn Model.is_aligned(self, stage: Str) -> Bool {
  @is_under_way
    and inputs.all(
      input => input.stage != stage or @ended.has(input) or @attempt.markers.has(input)
    )
}

fn Model.paused(self) -> List<Input> {
  if not @is_under_way { return [] }
  waiting = names.filter(name => not @is_aligned(name))
  waiting.flat_map(name => @attempt.markers.filter(input => input.stage == name))
}

// Returns each partition that a stage leaves out, with the offsets that it last had for it.
fn Model.left_out(self, stage: Str, listed: [Position]) -> List<(Text, List<u64>)> {
  if not @settings.carry_positions { return [] }

  var lists: List<List<Position>> = [@had.get(stage) else []]
  lists += @reports.filter(report => report.stage == stage).map(report => report.positions)
  partitions = Set.of(lists.flat_map(list => list.map(position => position.partition))).keys()
  partitions.filter(name => offsets_in(listed, name).is_empty()).map(name => {
    mentions = lists.map(list => offsets_in(list, name)).filter(found => not found.is_empty())
    (name, mentions[mentions.size - 1])
  })
}

fn offsets_in(positions: [Position], partition: Str) -> List<u64> {
  positions.filter(position => position.partition == partition).map(position => position.offset)
}

fn Model.manifest(self) -> Manifest {
  var manifest = Manifest { checkpoint: @latest, version: @version, positions: Map() }
  for stage, listed in @attempt.snapshots {
    carried = @left_out(stage, listed)
    manifest.positions[stage] =
      listed + carried.map(((partition, offsets)) => Position { partition, offset: offsets[0] })
  }

  manifest
}

fn Model.check(self, event: Event) fails Refusal {
  match event {
    :saved(stage, _, _) | :save_failed(stage, _) if not names.has(stage) =>
      fail :unknown_stage(stage)
    :marker_arrived(input, _) | :input_ended(input) if not inputs.has(input) =>
      fail :unknown_input(input)
    :marker_arrived(input, _) if @ended.has(input) => fail :marker_after_end(input)
    :marker_arrived(_, number) | :saved(_, number, _) | :save_failed(_, number)
      if not 1 <= number <= @latest => fail :not_begun(number)
    :begin(_) if @is_under_way => fail :busy(@latest)
    :marker_arrived(input, number) if @is_current(number) => {
      if not @is_aligned(input.from) { fail :not_told_to_save(input.from, number) }
    }
    :saved(stage, number, positions) if @is_current(number) => {
      if not @is_aligned(stage) { fail :not_told_to_save(stage, number) }
      if @attempt.snapshots.get(stage) is some(first) and first != positions {
        fail :already_saved(stage, number)
      }

      partitions = positions.map(position => position.partition)
      for at, partition in partitions {
        if partitions[..at].has(partition) { fail :repeated_partition(stage, partition) }
      }

      for (partition, offsets) in @left_out(stage, positions) {
        if offsets.min() != offsets.max() { fail :repeated_partition(stage, partition) }
      }
    }
    :save_failed(stage, number) if @has_manifest(number) => fail :already_saved(stage, number)
    :manifest_stored(number) if not @has_manifest(number) => fail :no_manifest(number)
    else => {}
  }
}

// Works out what the stages have to be told, by comparing two states.
fn Model.changes_since(self, before: Model) -> List<Action> {
  saving = names.filter(name => @is_aligned(name) and not before.is_aligned(name))
  resuming = before.paused().filter(input => not @paused().has(input))
  pausing = @paused().filter(input => not before.paused().has(input))
  saving.map(name => Action.save(name, @latest))
    + resuming.map(input => Action.resume(input))
    + pausing.map(input => Action.pause(input))
}

fn Model.abandon(edit self, reason: Reason) -> List<Action> {
  resumes = @paused().map(input => Action.resume(input))
  @is_under_way = false
  [Action.abandoned(@latest, reason)] + resumes + [Action.delete(@latest)]
}

fn Model.commit(edit self) -> List<Action> {
  kept_before = @kept()
  @complete.push(@latest)
  @had = @manifest().positions
  @reports.clear()
  @settled = @latest
  @is_under_way = false
  dropped = kept_before.filter(checkpoint => not @kept().has(checkpoint))
  [Action.commit(@latest)] + dropped.map(checkpoint => Action.delete(checkpoint))
}

fn Model.report(edit self, event: Event) -> List<Action> fails Refusal {
  @check(event)
  if event is :saved(stage, checkpoint, positions)
      and checkpoint > @settled
      and @reports.all(report => report.stage != stage or report.checkpoint < checkpoint) {
    @reports.push(Report { stage, checkpoint, positions })
  }

  before = copy self
  match event {
    :begin(now) => {
      @latest += 1
      @is_under_way = true
      @attempt = Attempt { began: now }
    }
    :tick(now) if @deadline() is some(deadline) and now >= deadline =>
      return @abandon(:timed_out(@unsaved().sorted()))
    :marker_arrived(input, number) if @is_current(number) => @attempt.markers.push_unique(input)
    :input_ended(input) => @ended.push_unique(input)
    :saved(stage, number, positions) if @is_current(number) => {
      @attempt.snapshots[stage] = positions
      if before.unsaved() == [stage] { return [:store_manifest(@manifest())] }
    }
    :save_failed(stage, number) if @is_current(number) => return @abandon(:save_failed(stage))
    :saved(_, number, _) | :save_failed(_, number) if not @kept().has(number) =>
      return [:delete(number)]
    :manifest_stored(number) if @is_current(number) => return @commit()
    else => {}
  }

  @changes_since(before)
}

// Most events are about real streams and the latest checkpoint, so that many checkpoints complete.
fn random_event(edit rng: random.Rng, now: Duration, latest: Checkpoint) -> Event {
  number = if rng.below(4) > 0 { latest } else { u64(rng.below(Int(latest) + 2)) }
  stage = random_name(edit rng)
  var input = Input { stage, from: random_name(edit rng) }
  if rng.below(4) > 0 { input = inputs[rng.below(inputs.size)] }

  match rng.below(300) {
    0 => :input_ended(input)
    1..=5 => :save_failed(stage, number)
    6..=25 => :tick(now)
    26..=55 => :begin(now)
    56..=85 => :manifest_stored(number)
    86..=185 => :saved(stage, number, random_positions(edit rng))
    else => :marker_arrived(input, number)
  }
}

// Most stages give one position, so that a second report is often the same as the first.
fn random_positions(edit rng: random.Rng) -> List<Position> {
  if rng.below(4) > 0 {
    return [Position { partition: "scans", offset: u64(rng.below(2)) }]
  }

  partitions: List<Text> = ["scans", "Scans", "scans ", ""]
  List.filled_by(rng.below(6), _ => Position {
    partition: partitions[rng.below(partitions.size)],
    offset: u64(rng.below(2)),
  })
}

fn random_name(edit rng: random.Rng) -> Text {
  if rng.below(8) == 0 { "west" } else { names[rng.below(names.size)] }
}

// Half the runs are restarts, from a manifest that may repeat a partition.
fn random_storage(edit rng: random.Rng, version: Version) -> Stored {
  if rng.below(2) == 0 { return Stored {} }

  positions = Map.of(names, name => (name, random_positions(edit rng) + random_positions(edit rng)))
  manifest = Manifest { checkpoint: 1, version, positions }
  Stored { manifests: [manifest], checkpoints: [u64(1 + rng.below(3))] }
}

test "every answer agrees with a plain model, whatever is reported" (seed: u64) {
  var rng = random.new(seed)
  settings = Settings {
    timeout: 30ms + 1ms * rng.below(100),
    keep: 1 + rng.below(3),
    carry_positions: each(false, true),
  }

  plan: Plan? = if rng.below(2) == 0 {
    none
  } else {
    Plan { version: u64(rng.below(3)), changes: [] }
  }

  version = plan?.version else 0
  stored = random_storage(edit rng, version)
  var aligner = start_with_plan(stages, settings, stored, plan).aligner
  latest = stored.checkpoints.max() else 0
  var model = Model { settings, version, latest, settled: latest }
  if stored.manifests is [manifest] {
    model.complete = [manifest.checkpoint]
    model.had = manifest.positions
  }

  for step in 0..800 {
    event = random_event(edit rng, 1ms * step, model.latest)
    actual = Answer.accepted(aligner.report(event)) catch refusal { :refused(refusal) }
    expected = Answer.accepted(model.report(event)) catch refusal { :refused(refusal) }
    expect (event, actual) == (event, expected)
    expect aligner.deadline() == model.deadline()
    expect aligner.latest_complete() == model.complete.last()
  }
}
