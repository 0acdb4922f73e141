// Says how a deploy's stages take over from those of the latest checkpoint.

import ./manifest { Manifest, Version }
import ./topology { Topology }

// It can stay in the deployed configuration, since it only applies to the version before its own.
// There's none before 0, so a plan of version 0 is refused unless it has no changes.
pub data Plan {
  version: Version,
  // These take effect together, so stages can swap names. Any other snapshot goes to the stage of
  // the same name, and any other position goes with its snapshot.
  changes: List<Change>,
}

// `from` is a stage of the latest manifest, and `to` is a stage of the pipeline.
pub type Change =
  // This stage of the pipeline starts with no snapshot.
  | add(Text)
  // `to` gets the snapshot of `from`. One stage may get several, and merge them.
  | rename(from: Text, to: Text)
  // No stage gets the snapshot of this stage of the manifest.
  | remove(Text)
  // `to` gets the position of `from` in this partition.
  | move(from: Text, partition: Text, to: Text)
  // No stage gets the position of `from` in this partition.
  | retire(from: Text, partition: Text)

// Returns the changes that are still to be made to a checkpoint of this version.
pub fn changes_due(plan: Plan?, version: Version) -> [Change] {
  claim result == applying(plan, version)

  if plan is some(given) and version.checked_add(1) == given.version { given.changes } else { [] }
}

pub spec fn has_changes_at_zero(plan: Plan?) -> Bool {
  plan is some(given) and given.version == 0 and given.changes.size > 0
}

pub spec fn has_wrong_version(plan: Plan?, version: Version) -> Bool {
  plan is some(given) and given.version != version and given.version != version + 1
}

pub spec fn applying(plan: Plan?, version: Version) -> [Change] {
  if plan is some(given) and given.version == version + 1 { given.changes } else { [] }
}

pub spec fn decides_snapshot(changes: [Change], stage: Str) -> Bool {
  any change in changes { change is :rename(from, _) | :remove(from) and from == stage }
}

pub spec fn decides_position(changes: [Change], stage: Str, partition: Str) -> Bool {
  any change in changes {
    change is :move(from, name, _) | :retire(from, name) and from == stage and name == partition
  }
}

pub spec fn sends_snapshot(changes: [Change], from: Str, to: Str) -> Bool {
  changes.has(:rename(from, to)) or (from == to and not decides_snapshot(changes, from))
}

pub spec fn sends_position(changes: [Change], from: Str, partition: Str, to: Str) -> Bool {
  changes.has(:move(from, partition, to))
    or (sends_snapshot(changes, from, to) and not decides_position(changes, from, partition))
}

pub spec fn is_bad_change(
  changes: [Change],
  at: Int,
  manifest: Manifest,
  topology: Topology,
) -> Bool {
  0 <= at < changes.size and match changes[at] {
    :add(stage) => not topology.has_stage(stage)
      or changes[..at].has(:add(stage))
      or changes.any(other => other is :rename(_, to) and to == stage)
      or (manifest.positions.has(stage) and not decides_snapshot(changes, stage))
    :rename(_, to) | :move(_, _, to) if not topology.has_stage(to) => true
    :rename(from, _) | :remove(from) =>
      not manifest.positions.has(from) or decides_snapshot(changes[..at], from)
    :move(from, partition, _) | :retire(from, partition) =>
      not manifest.has_position(from, partition) or decides_position(changes[..at], from, partition)
  }
}

// What a change decides. No two changes may decide the same thing.
type Subject = addition(Str) | snapshot(Str) | position(stage: Str, partition: Str)

fn Change.subject(self) -> Subject {
  match self {
    :add(stage) => :addition(stage)
    :rename(from, _) | :remove(from) => :snapshot(from)
    :move(from, partition, _) | :retire(from, partition) => :position(from, partition)
  }
}

// Looks up what some changes decide, without going through them all.
pub type Decisions {
  pub readonly changes: [Change],
  // The index of the first change that decides each subject.
  first: Map<Subject, Int>,
}
  claim is_index_of(@first, @changes)

spec fn is_index_of(first: Map<Subject, Int>, changes: [Change]) -> Bool {
  every subject, at in first { 0 <= at < changes.size and changes[at].subject() == subject }
    and every at, change in changes { first.get(change.subject()) is some(found) and found <= at }
}

// Whether no two changes decide the same thing.
pub spec fn Decisions.are_distinct(self) -> Bool {
  every at, change in @changes { @first.get(change.subject()) == at }
}

pub fn Decisions.new(changes: [Change]) -> Decisions {
  claim result.changes == changes

  var first = Map<Subject, Int>()
  for at, change in changes {
    if not first.has(change.subject()) { first[change.subject()] = at }
  }

  Decisions { changes, first }
}

pub fn Decisions.adds(self, stage: Str) -> Bool {
  claim result == @changes.has(:add(stage))

  @first.has(:addition(stage))
}

// Whether this stage's snapshot is renamed or removed.
pub fn Decisions.gives_up(self, stage: Str) -> Bool {
  claim result == decides_snapshot(@changes, stage)

  @first.has(:snapshot(stage))
}

pub fn Decisions.retires(self, stage: Str, partition: Str) -> Bool {
  proved require @are_distinct()
  claim result == @changes.has(:retire(stage, partition))

  @first.get(:position(stage, partition)) is some(at) and @changes[at] is :retire(_, _)
}

// Returns the stage that gets this one's snapshot, or none if it's removed.
pub fn Decisions.snapshot_target(self, stage: Str) -> Str? {
  proved require @are_distinct()
  claim every to: Text {
    sends_snapshot(@changes, stage, to) == (result is some(name) and name == to)
  }

  claim (result is none) == @changes.has(:remove(stage))

  at = @first.get(:snapshot(stage)) else return stage
  if @changes[at] is :rename(_, to) { to } else { none }
}

// Returns the stage that gets this position, or none if it's retired or lost.
pub fn Decisions.position_target(self, stage: Str, partition: Str) -> Str? {
  proved require @are_distinct()
  claim every to: Text {
    sends_position(@changes, stage, partition, to) == (result is some(name) and name == to)
  }

  claim (result is none)
    == (@changes.has(:retire(stage, partition))
      or (@changes.has(:remove(stage)) and not decides_position(@changes, stage, partition)))

  at = @first.get(:position(stage, partition)) else return @snapshot_target(stage)
  if @changes[at] is :move(_, _, to) { to } else { none }
}

// Returns the index of the first change that can't be made.
pub fn Decisions.first_bad_change(self, manifest: Manifest, topology: Topology) -> Int? {
  claim if result is some(at) { is_bad_change(@changes, at, manifest, topology) }
  claim every at in 0..(result else @changes.size) {
    not is_bad_change(@changes, at, manifest, topology)
  }

  claim if result is none { @are_distinct() }

  if @changes.is_empty() { return none }  // This saves going through every position.

  renamed = @rename_targets()
  found = @positions_found_in(manifest)
  for at, change in @changes {
    invariant every i in 0..at { not is_bad_change(@changes, i, manifest, topology) }
    invariant every i in 0..at { @first.get(@changes[i].subject()) == i }

    is_possible = match change {
      :add(stage) => topology.has_stage(stage)
        and not renamed.has(stage)
        and (@gives_up(stage) or not manifest.positions.has(stage))
      :rename(from, to) => manifest.positions.has(from) and topology.has_stage(to)
      :remove(from) => manifest.positions.has(from)
      :move(_, _, to) => found.has(change.subject()) and topology.has_stage(to)
      :retire(_, _) => found.has(change.subject())
    }

    if not is_possible or @first[change.subject()] != at { return at }
  }

  none
}

// Returns the stages that get a snapshot by a `rename`.
pub fn Decisions.rename_targets(self) -> Set<Str> {
  claim every stage: Text {
    result.has(stage) == @changes.any(change => change is :rename(_, to) and to == stage)
  }

  var targets = Set<Str>()
  for change in @changes {
    if change is :rename(_, to) { targets.add(to) }
  }

  targets
}

// Returns the manifest's positions that some change names.
fn Decisions.positions_found_in(self, manifest: Manifest) -> Set<Subject> {
  claim every subject, _ in @first {
    if subject is :position(stage, partition) {
      result.has(subject) == manifest.has_position(stage, partition)
    }
  }

  var found = Set<Subject>()
  for stage, positions in manifest.positions {
    invariant every subject, _ in @first {
      if subject is :position(from, partition) {
        found.has(subject) == (manifest.has_position(from, partition) and not _rest.has(from))
      }
    }

    spec before = found
    for at, position in positions {
      invariant every subject, _ in @first {
        if subject is :position(from, partition) {
          found.has(subject)
            == (before.has(subject)
              or (from == stage and positions[..at].any(earlier => earlier.partition == partition)))
        }
      }

      named = Subject.position(stage, position.partition)
      if @first.has(named) { found.add(named) }
    }
  }

  found
}
