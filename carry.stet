// Remembers each stage's positions, so that it needn't list a partition that has been quiet.

import ./assignment { Assignment }
import ./manifest { Position }

// One stage's partitions, in the order that they're carried.
type Offsets = Map<Text, u64>

pub type Carry { stages: Map<Text, Offsets> }

pub fn Carry.new(assignments: Map<Text, Assignment>) -> Carry {
  var stages = Map<Text, Offsets>()
  for stage, assignment in assignments { stages[stage] = offsets_of(assignment.positions) }
  Carry { stages }
}

// Returns the positions that each stage listed, followed by those that it left out.
pub fn Carry.fill_in(self, saved: Map<Text, List<Position>>) -> Map<Text, List<Position>> {
  var filled = Map<Text, List<Position>>()
  for stage, listed in saved { filled[stage] = listed + left_out(@stages[stage], listed) }
  filled
}

// Takes in what each stage listed for a checkpoint that's now complete.
pub fn Carry.complete(edit self, saved: Map<Text, List<Position>>) {
  for stage, listed in saved {
    @stages[stage] = offsets_of(listed + left_out(@stages[stage], listed))
  }
}

fn offsets_of(positions: [Position]) -> Offsets {
  Map.of(positions, position => (position.partition, position.offset))
}

fn left_out(offsets: Offsets, listed: [Position]) -> List<Position> {
  names = partitions_of(listed)
  var positions = List<Position>()
  for partition, offset in offsets {
    if not names.has(partition) { positions.push(Position { partition, offset }) }
  }

  positions
}

fn partitions_of(positions: [Position]) -> Set<Str> {
  var names = Set<Str>()
  names.reserve(positions.size)
  for position in positions { names.add(position.partition) }
  names
}
