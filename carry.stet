// Remembers each stage's positions, so that it needn't list a partition that has been quiet.

import ./assignment { Assignment }
import ./manifest { Position }
import ./protocol { Checkpoint }

// An old manifest or a late snapshot may have different offsets for one partition. Only the stage
// knows which is right.
pub type Offset = known(u64) | unclear

// One stage's partitions, in the order that they're carried.
type Offsets = Map<Text, Offset>

type Progress {
  offsets: Offsets,
  // Snapshots can land in any order, and one for this checkpoint or an earlier one is out of date.
  as_of: Checkpoint,
}

pub type Carry { stages: Map<Text, Progress> }

pub fn Carry.new(assignments: Map<Text, Assignment>, as_of: Checkpoint) -> Carry {
  var stages = Map<Text, Progress>()
  for stage, assignment in assignments {
    stages[stage] = Progress { offsets: offsets_of(assignment.positions), as_of }
  }

  Carry { stages }
}

// Returns the first partition that the stage has to list, and that isn't among these.
pub fn Carry.first_unclear(self, stage: Str, listed: [Position]) -> Text? {
  offsets = @stages[stage].offsets
  if not offsets.any((_, offset) => offset is :unclear) { return none }

  names = partitions_of(listed)
  for partition, offset in offsets {
    if offset is :unclear and not names.has(partition) { return partition }
  }

  none
}

// Returns the positions that each stage listed, followed by those that it left out.
pub fn Carry.fill_in(self, saved: Map<Text, List<Position>>) -> Map<Text, List<Position>> {
  var filled = Map<Text, List<Position>>()
  for stage, listed in saved {
    filled[stage] = listed + left_out(@stages[stage].offsets, listed)
  }

  filled
}

// Takes in a snapshot's offsets. This can't wait for its checkpoint to complete, since the stage
// won't list them again even if that's abandoned.
pub fn Carry.record(edit self, stage: Str, checkpoint: Checkpoint, listed: [Position]) {
  edit progress = @stages[stage]
  if checkpoint <= progress.as_of { return }

  progress.as_of = checkpoint
  put_all(edit progress.offsets, offsets_of(listed))
}

// Puts each stage's partitions in the order that a complete checkpoint's manifest has them.
pub fn Carry.reorder(edit self, saved: Map<Text, List<Position>>) {
  for stage, listed in saved {
    edit offsets = @stages[stage].offsets
    all = replace(edit offsets, offsets_of(listed))
    put_all(edit offsets, all)
  }
}

// A partition that's already there keeps its place.
fn put_all(edit offsets: Offsets, more: Offsets) {
  for partition, offset in more { offsets[partition] = offset }
}

fn offsets_of(positions: [Position]) -> Offsets {
  var offsets = Map<Text, Offset>()
  offsets.reserve(positions.size)
  for position in positions {
    edit offset = offsets.get_or_insert(position.partition, :known(position.offset))
    if offset != :known(position.offset) { offset = :unclear }
  }

  offsets
}

fn left_out(offsets: Offsets, listed: [Position]) -> List<Position> {
  names = partitions_of(listed)
  var positions = List<Position>()
  for partition, carried in offsets {
    if names.has(partition) { continue }
    :known(offset) = carried else panic("a snapshot left out an unclear offset")
    positions.push(Position { partition, offset })
  }

  positions
}

fn partitions_of(positions: [Position]) -> Set<Str> {
  var names = Set<Str>()
  names.reserve(positions.size)
  for position in positions { names.add(position.partition) }
  names
}
