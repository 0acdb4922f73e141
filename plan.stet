// Says how a deploy's stages take over from those of the latest checkpoint.

import ./manifest { Manifest, Version }
import ./recovery { CannotResume }
import ./topology { Topology }

// It can stay in the deployed configuration, since it only applies to the version before its own.
pub data Plan {
  version: Version,
  // These take effect together, so stages can swap names. Any other snapshot goes to the stage of
  // the same name, and any other position goes with its snapshot.
  changes: List<Change>,
}

// `from` is a stage of the latest manifest, and `to` is a stage of the pipeline.
pub type Change =
  // This stage of the pipeline starts with no snapshot.
  | add(Text)
  // `to` gets the snapshot of `from`. One stage may get several, and merge them.
  | rename(from: Text, to: Text)
  // No stage gets the snapshot of this stage of the manifest.
  | remove(Text)
  // `to` gets the position of `from` in this partition.
  | move(from: Text, partition: Text, to: Text)
  // No stage gets the position of `from` in this partition.
  | retire(from: Text, partition: Text)

// Returns the changes that are still to be made to a checkpoint of this version.
pub fn changes_due(plan: Plan?, version: Version) -> [Change] fails CannotResume {
  given = plan else return []
  if version == given.version { return [] }
  if version.checked_add(1) != given.version { fail :wrong_version(version) }
  given.changes
}

// What a change decides. No two changes may decide the same thing.
type Subject = addition(Str) | snapshot(Str) | position(stage: Str, partition: Str)

fn Change.subject(self) -> Subject {
  match self {
    :add(stage) => :addition(stage)
    :rename(from, _) | :remove(from) => :snapshot(from)
    :move(from, partition, _) | :retire(from, partition) => :position(from, partition)
  }
}

// Looks up what some changes decide, without going through them all.
pub type Decisions {
  changes: [Change],
  // The index of the first change that decides each subject.
  first: Map<Subject, Int>,
}

pub fn Decisions.new(changes: [Change]) -> Decisions {
  var first = Map<Subject, Int>()
  for at, change in changes {
    if not first.has(change.subject()) { first[change.subject()] = at }
  }

  Decisions { changes, first }
}

pub fn Decisions.adds(self, stage: Str) -> Bool { @first.has(:addition(stage)) }

pub fn Decisions.retires(self, stage: Str, partition: Str) -> Bool {
  @first.get(:position(stage, partition)) is some(at) and @changes[at] is :retire(_, _)
}

// Returns the stage that gets this one's snapshot, or none if it's removed.
pub fn Decisions.snapshot_target(self, stage: Str) -> Str? {
  at = @first.get(:snapshot(stage)) else return stage
  if @changes[at] is :rename(_, to) { to } else { none }
}

// Returns the stage that gets this position, or none if it's retired or lost.
pub fn Decisions.position_target(self, stage: Str, partition: Str) -> Str? {
  at = @first.get(:position(stage, partition)) else return @snapshot_target(stage)
  if @changes[at] is :move(_, _, to) { to } else { none }
}

// Returns the index of the first change that can't be made.
pub fn Decisions.first_bad_change(self, manifest: Manifest, topology: Topology) -> Int? {
  var renamed = Set<Str>()
  for change in @changes {
    if change is :rename(_, to) { renamed.add(to) }
  }

  // The positions that are both in the manifest and named by a change.
  var found = Set<Subject>()
  for stage, positions in manifest.positions {
    for position in positions {
      subject = Subject.position(stage, position.partition)
      if @first.has(subject) { found.add(subject) }
    }
  }

  for at, change in @changes {
    is_possible = match change {
      :add(stage) => topology.has_stage(stage)
        and not renamed.has(stage)
        and (@first.has(:snapshot(stage)) or not manifest.positions.has(stage))
      :rename(from, to) => manifest.positions.has(from) and topology.has_stage(to)
      :remove(from) => manifest.positions.has(from)
      :move(_, _, to) => found.has(change.subject()) and topology.has_stage(to)
      :retire(_, _) => found.has(change.subject())
    }

    if not is_possible or @first[change.subject()] != at { return at }
  }

  none
}
