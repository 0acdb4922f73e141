// Remembers each stage's positions, so that it needn't list a partition that has been quiet.

import ./assignment { Assignment }
import ./manifest { Position }

// An old manifest may have different offsets for one partition. Only the stage knows which it used.
pub type Offset = known(u64) | unclear

// One stage's partitions, in the order that they're carried.
type Offsets = Map<Text, Offset>

pub type Carry { stages: Map<Text, Offsets> }

pub fn Carry.new(assignments: Map<Text, Assignment>) -> Carry {
  var stages = Map<Text, Offsets>()
  for stage, assignment in assignments { stages[stage] = offsets_of(assignment.positions) }
  Carry { stages }
}

// Returns the first partition that the stage has to list, and that isn't among these.
pub fn Carry.first_unclear(self, stage: Str, listed: [Position]) -> Text? {
  offsets = @stages[stage]
  if not offsets.any((_, offset) => offset is :unclear) { return none }

  names = partitions_of(listed)
  for partition, offset in offsets {
    if offset is :unclear and not names.has(partition) { return partition }
  }

  none
}

// Returns the positions that each stage listed, followed by those that it left out.
pub fn Carry.fill_in(self, saved: Map<Text, List<Position>>) -> Map<Text, List<Position>> {
  var filled = Map<Text, List<Position>>()
  for stage, listed in saved { filled[stage] = listed + left_out(@stages[stage], listed) }
  filled
}

// Takes in what each stage listed for a checkpoint that's now complete.
pub fn Carry.complete(edit self, saved: Map<Text, List<Position>>) {
  for stage, listed in saved {
    @stages[stage] = offsets_of(listed + left_out(@stages[stage], listed))
  }
}

fn offsets_of(positions: [Position]) -> Offsets {
  var offsets = Map<Text, Offset>()
  offsets.reserve(positions.size)
  for position in positions {
    edit offset = offsets.get_or_insert(position.partition, :known(position.offset))
    if offset != :known(position.offset) { offset = :unclear }
  }

  offsets
}

fn left_out(offsets: Offsets, listed: [Position]) -> List<Position> {
  names = partitions_of(listed)
  var positions = List<Position>()
  for partition, carried in offsets {
    if names.has(partition) { continue }
    :known(offset) = carried else panic("a snapshot left out an unclear offset")
    positions.push(Position { partition, offset })
  }

  positions
}

fn partitions_of(positions: [Position]) -> Set<Str> {
  var names = Set<Str>()
  names.reserve(positions.size)
  for position in positions { names.add(position.partition) }
  names
}
