// Compares the answers to random plans with a plain model, which makes the changes one at a time.

import random
import ../aligner { Settings, start_with_plan }
import ../assignment { Assignment }
import ../faults { CannotResume }
import ../manifest { Manifest, Position }
import ../plan { Change, Plan }
import ../recovery { Stored }
import ../topology { Stage }

const names: List<Text> = ["a", "b", "B", "ab", "é"]
const partitions: List<Text> = ["p", "P", "p1", ""]

type Answer = started(Map<Text, Assignment>) | refused(CannotResume)

// What has been decided for a snapshot, or for one stage's positions in a partition.
type Fate = given(Text) | dropped

type Model {
  manifest: Manifest,
  stages: List<Text>,
  added: List<Text> = [],
  snapshots: Map<Text, Fate> = Map(),
  positions: Map<(Text, Text), Fate> = Map(),
}

// Returns false if the change is bad.
fn Model.make(edit self, change: Change, all: [Change]) -> Bool {
  match change {
    :add(stage) => {
      is_target = all.any(other => other is :rename(_, to) and to == stage)
      is_given_up = all.any(other => other is :rename(from, _) | :remove(from) and from == stage)
      keeps_own = @manifest.positions.has(stage) and not is_given_up
      if not @stages.has(stage) or @added.has(stage) or is_target or keeps_own { return false }
      @added.push(stage)
      true
    }
    :rename(from, to) => @stages.has(to) and @decide_snapshot(from, :given(to))
    :remove(from) => @decide_snapshot(from, :dropped)
    :move(from, partition, to) => @stages.has(to) and @decide_position(from, partition, :given(to))
    :retire(from, partition) => @decide_position(from, partition, :dropped)
  }
}

fn Model.decide_snapshot(edit self, from: Text, fate: Fate) -> Bool {
  @manifest.positions.has(from) and @snapshots.put(from, fate) is none
}

fn Model.decide_position(edit self, from: Text, partition: Text, fate: Fate) -> Bool {
  stored = @manifest.positions.get(from) else return false
  stored.any(position => position.partition == partition)
    and @positions.put((from, partition), fate) is none
}

fn Model.snapshot_fate(self, from: Text) -> Fate { @snapshots.get(from) else Fate.given(from) }

fn Model.positions_for(self, fate: Fate, from: Text) -> List<Position> {
  @manifest.positions[from].filter(
    position => (@positions.get((from, position.partition)) else @snapshot_fate(from)) == fate
  )
}

fn Model.has_partition(self, fate: Fate, from: Text, partition: Text) -> Bool {
  @positions_for(fate, from).any(position => position.partition == partition)
}

fn Model.start(edit self, plan: Plan?) -> Map<Text, Assignment> fails CannotResume {
  if plan is some(given) and given.version != @manifest.version {
    if given.version != @manifest.version + 1 { fail :wrong_version(@manifest.version) }
    for at, change in given.changes {
      if not @make(change, given.changes) { fail :bad_change(at) }
    }
  }

  if plan is some(Plan { version: 0, changes: [_, ..] }) { fail :bad_change(0) }

  stored = @manifest.positions.keys()
  for stage in @stages {
    has_snapshot = stored.any(from => @snapshot_fate(from) == :given(stage))
    if not has_snapshot and not @added.has(stage) { fail :stage_added(stage) }
  }

  for from in stored {
    if not @snapshots.has(from) and not @stages.has(from) { fail :stage_removed(from) }
  }

  for from in stored.sorted() {
    for partition in partitions.sorted() {
      if @has_partition(:dropped, from, partition) and not @positions.has((from, partition)) {
        fail :position_lost(from, partition)
      }
    }
  }

  for stage in @stages.sorted() {
    for partition in partitions.sorted() {
      if stored.count(from => @has_partition(:given(stage), from, partition)) > 1 {
        fail :partition_clash(stage, partition)
      }
    }
  }

  Map.of(
    @stages,
    stage => (
      stage,
      Assignment {
        snapshots: stored.sorted().filter(from => @snapshot_fate(from) == :given(stage)),
        positions: stored.sorted().flat_map(from => @positions_for(:given(stage), from)),
      },
    ),
  )
}

fn pick(edit rng: random.Rng, texts: [Text]) -> Text { texts[rng.below(texts.size)] }

fn random_names(edit rng: random.Rng) -> List<Text> {
  var shuffled = copy names
  rng.shuffle(edit shuffled)
  shuffled.first_items(1 + rng.below(names.size))
}

fn random_manifest(edit rng: random.Rng) -> Manifest {
  var positions = Map<Text, List<Position>>()
  for name in random_names(edit rng) {
    positions[name] = List.filled_by(rng.below(4), _ => Position {
      partition: pick(edit rng, partitions),
      offset: u64(rng.below(1000)),
    })
  }

  Manifest { checkpoint: 12, version: u64(rng.below(3)), positions }
}

fn any_change(edit rng: random.Rng) -> Change {
  (from, to) = (pick(edit rng, names), pick(edit rng, names))
  match rng.below(5) {
    0 => :add(to)
    1 => :rename(from, to)
    2 => :remove(from)
    3 => :move(from, pick(edit rng, partitions), to)
    else => :retire(from, pick(edit rng, partitions))
  }
}

// Most plans are nearly right, so that the later checks are reached.
fn random_changes(edit rng: random.Rng, manifest: Manifest, stages: [Text]) -> List<Change> {
  var changes = List<Change>(), targets = List<Text>()
  for from, positions in manifest.positions {
    to = pick(edit rng, stages)
    match rng.below(4) {
      0 => changes.push(:remove(from))
      1 | 2 if stages.has(from) => targets.push(from)
      else => {
        changes.push(:rename(from, to))
        targets.push(to)
      }
    }

    for partition in Set.of(positions.map(position => position.partition)) {
      match rng.below(4) {
        0 => changes.push(:move(from, partition, pick(edit rng, stages)))
        1 => changes.push(:retire(from, partition))
        else => {}
      }
    }
  }

  changes += stages.filter(stage => not targets.has(stage)).map(stage => Change.add(stage))
  while rng.below(5) == 0 { changes.push(any_change(edit rng)) }
  rng.shuffle(edit changes)
  while rng.below(5) == 0 { _ = changes.pop() }
  changes
}

// Tries one random start, and returns the answer that the library and the model agree on.
fn compare(edit rng: random.Rng) -> Answer {
  (manifest, stages) = (random_manifest(edit rng), random_names(edit rng))
  changes = random_changes(edit rng, manifest, stages)
  plan: Plan? = match rng.below(10) {
    0 => none
    1 => Plan { version: u64(rng.below(5)), changes }
    else => Plan { version: manifest.version + 1, changes }
  }

  pipeline = stages.map(name => Stage { name, inputs: [] })
  stored = Stored { manifests: [manifest] }
  actual = Answer.started(
    start_with_plan(pipeline, Settings { timeout: 1s }, stored, plan).assignments
  ) catch CannotResume(reason) {
    :refused(reason)
  }

  var model = Model { manifest, stages }
  expected = Answer.started(model.start(plan)) catch reason { :refused(reason) }
  expect (manifest, stages, plan, actual) == (manifest, stages, plan, expected)
  actual
}

test "every answer to a plan agrees with a plain model" (seed: u64) {
  var rng = random.new(seed)
  for _ in 0..50 { _ = compare(edit rng) }
}

test "with no manifest, only a plan that could never apply is refused" (changes: List<Change>) {
  plan = Plan { version: each(0, 1, 2, u64.max_value()), changes }
  pipeline = [Stage { name: "a", inputs: [] }]
  stored = Stored { checkpoints: each([], [12]) }
  actual = Answer.started(
    start_with_plan(pipeline, Settings { timeout: 1s }, stored, plan).assignments
  ) catch CannotResume(reason) {
    :refused(reason)
  }

  if plan.version == 0 and not changes.is_empty() {
    expect actual == :refused(:bad_change(0))
  } else {
    expect actual == :started(Map.of_pairs([("a", Assignment {})]))
  }
}

test "the random plans get every kind of answer" {
  var rng = random.new(1), answers = List<Answer>()
  for _ in 0..1000 { answers.push(compare(edit rng)) }

  expect answers.count(answer => answer is :started(_)) > 100
  expect answers.any(answer => answer is :refused(:wrong_version(_)))
  expect answers.any(answer => answer is :refused(:bad_change(_)))
  expect answers.any(answer => answer is :refused(:stage_added(_)))
  expect answers.any(answer => answer is :refused(:stage_removed(_)))
  expect answers.any(answer => answer is :refused(:position_lost(_, _)))
  expect answers.any(answer => answer is :refused(:partition_clash(_, _)))
}
