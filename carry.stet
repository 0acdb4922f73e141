// Remembers each stage's positions, so that it needn't list a partition that has been quiet.

import ./assignment { Assignment }
import ./manifest { Position, has_distinct_partitions }
import ./protocol { Checkpoint }

// An old manifest or a late snapshot may have different offsets for one partition. Only the stage
// knows which is right.
pub type Offset = known(u64) | unclear

// What these positions say of a partition, or none if they leave it out.
pub spec fn offset_in(positions: [Position], partition: Str) -> Offset? {
  opaque

  claim (result is none) == positions.all(position => position.partition != partition)
  claim if result is some(:known(offset)) {
    positions.all(position => position.partition != partition or position.offset == offset)
  }

  last = try positions.last()
  earlier = offset_in(positions[..positions.size - 1], partition)
  if last.partition != partition { return earlier }
  if earlier is none or earlier == :known(last.offset) { :known(last.offset) } else { :unclear }
}

// One stage's partitions, in the order that they're carried.
type Offsets = Map<Text, Offset>

type Progress {
  offsets: Offsets,
  // Snapshots can land in any order, and one for this checkpoint or an earlier one is out of date.
  as_of: Checkpoint,
}

pub type Carry { stages: Map<Text, Progress> }

pub spec fn Carry.has_stage(self, stage: Str) -> Bool { @stages.has(stage) }

pub spec fn Carry.as_of(self, stage: Str) -> Checkpoint { @stages.get(stage)?.as_of else 0 }

pub spec fn Carry.offset(self, stage: Str, partition: Str) -> Offset? {
  if @stages.get(stage) is some(progress) { progress.offsets.get(partition) } else { none }
}

// The offset that a stage has once it has listed these.
pub spec fn Carry.offset_after(self, stage: Str, listed: [Position], partition: Str) -> Offset? {
  offset_in(listed, partition) else @offset(stage, partition)
}

// Whether a stage that lists these has left out a partition that it has to list.
pub spec fn Carry.leaves_unclear(self, stage: Str, listed: [Position], partition: Str) -> Bool {
  @offset(stage, partition) == :unclear and offset_in(listed, partition) is none
}

pub fn Carry.new(assignments: Map<Text, Assignment>, as_of: Checkpoint) -> Carry {
  claim every stage: Text { result.has_stage(stage) == assignments.has(stage) }
  claim every stage, assignment in assignments {
    result.as_of(stage) == as_of and every partition: Text {
      result.offset(stage, partition) == offset_in(assignment.positions, partition)
    }
  }

  var stages = Map<Text, Progress>()
  for stage, assignment in assignments {
    invariant every name: Text {
      stages.has(name) == (assignments.has(name) and not _rest.has(name))
    }

    invariant every name, progress in stages {
      progress.as_of == as_of and every partition: Text {
        progress.offsets.get(partition) == offset_in(assignments[name].positions, partition)
      }
    }

    stages[stage] = Progress { offsets: offsets_of(assignment.positions), as_of }
  }

  Carry { stages }
}

// Returns the first partition that the stage has to list, and that isn't among these.
pub fn Carry.first_unclear(self, stage: Str, listed: [Position]) -> Text? {
  proved require @has_stage(stage)
  claim match result {
    some(partition) => @leaves_unclear(stage, listed, partition)
    none => every partition: Text { not @leaves_unclear(stage, listed, partition) }
  }

  offsets = @stages[stage].offsets
  if not offsets.any((_, offset) => offset is :unclear) { return none }

  names = partitions_of(listed)
  for partition, offset in offsets {
    if offset is :unclear and not names.has(partition) { return partition }
  }

  none
}

// Whether the positions begin with the listed ones, and have each of the stage's partitions once.
pub spec fn Carry.is_filled_in(
  self,
  stage: Str,
  listed: [Position],
  positions: [Position],
) -> Bool {
  positions.first_items(listed.size) == listed
    and has_distinct_partitions(positions)
    and every partition: Text {
      offset_in(positions, partition) == @offset_after(stage, listed, partition)
    }
}

// Returns the positions that each stage listed, followed by those that it left out.
pub fn Carry.fill_in(self, saved: Map<Text, List<Position>>) -> Map<Text, List<Position>> {
  proved require every stage, listed in saved {
    @has_stage(stage)
      and has_distinct_partitions(listed)
      and every partition: Text { not @leaves_unclear(stage, listed, partition) }
  }

  claim every stage: Text { result.has(stage) == saved.has(stage) }
  claim every stage, positions in result { @is_filled_in(stage, saved[stage], positions) }

  var filled = Map<Text, List<Position>>()
  for stage, listed in saved { filled[stage] = @all_positions(stage, listed) }

  filled
}

fn Carry.all_positions(self, stage: Str, listed: [Position]) -> List<Position> {
  proved require @has_stage(stage) and has_distinct_partitions(listed)
  proved require every partition: Text { not @leaves_unclear(stage, listed, partition) }
  claim @is_filled_in(stage, listed, result)

  offsets = @stages[stage].offsets
  names = partitions_of(listed)
  var positions = copy listed
  for partition, carried in offsets {
    invariant positions.first_items(listed.size) == listed and has_distinct_partitions(positions)
    invariant every name: Text {
      offset_in(positions, name)
        == if _rest.has(name) {
          offset_in(listed, name)
        } else {
          @offset_after(stage, listed, name)
        }
    }

    if names.has(partition) { continue }
    :known(offset) = carried else panic("a snapshot left out an unclear offset")
    positions.push(Position { partition, offset })
  }

  positions
}

// Takes in a snapshot's offsets. This can't wait for its checkpoint to complete, since the stage
// won't list them again even if that's abandoned.
pub fn Carry.record(edit self, stage: Str, checkpoint: Checkpoint, listed: [Position]) {
  proved require @has_stage(stage)
  claim every name: Text {
    @has_stage(name) == (old self).has_stage(name)
      and @as_of(name) == max((old self).as_of(name), if name == stage { checkpoint } else { 0 })
  }

  claim every name: Text {
    every partition: Text {
      @offset(name, partition)
        == if name == stage and checkpoint > (old self).as_of(stage) {
          (old self).offset_after(stage, listed, partition)
        } else {
          (old self).offset(name, partition)
        }
    }
  }

  edit progress = @stages[stage]
  if checkpoint <= progress.as_of { return }

  progress.as_of = checkpoint
  put_all(edit progress.offsets, offsets_of(listed))
}

// Puts each stage's partitions in the order that a complete checkpoint's manifest has them.
pub fn Carry.reorder(edit self, saved: Map<Text, List<Position>>) {
  proved require every stage, listed in saved { @has_recorded(stage, listed) }
  claim @agrees_with(old self)

  for stage, listed in saved {
    invariant @agrees_with(old self)

    edit offsets = @stages[stage].offsets
    all = replace(edit offsets, offsets_of(listed))
    put_all(edit offsets, all)
  }
}

// Whether the stage has these offsets already, and no unclear one besides.
pub spec fn Carry.has_recorded(self, stage: Str, listed: [Position]) -> Bool {
  @has_stage(stage) and every partition: Text {
    @offset(stage, partition) == @offset_after(stage, listed, partition)
      and not @leaves_unclear(stage, listed, partition)
  }
}

pub spec fn Carry.agrees_with(self, other: Carry) -> Bool {
  every stage: Text {
    @has_stage(stage) == other.has_stage(stage)
      and @as_of(stage) == other.as_of(stage)
      and every partition: Text { @offset(stage, partition) == other.offset(stage, partition) }
  }
}

// A partition that's already there keeps its place.
fn put_all(edit offsets: Offsets, more: Offsets) {
  claim every partition: Text {
    offsets.get(partition) == (more.get(partition) else (old offsets).get(partition))
  }

  for partition, offset in more { offsets[partition] = offset }
}

fn offsets_of(positions: [Position]) -> Offsets {
  claim every partition: Text { result.get(partition) == offset_in(positions, partition) }

  var offsets = Map<Text, Offset>()
  offsets.reserve(positions.size)
  for at, position in positions {
    invariant every name: Text { offsets.get(name) == offset_in(positions[..at], name) }

    edit offset = offsets.get_or_insert(position.partition, :known(position.offset))
    if offset != :known(position.offset) { offset = :unclear }
  }

  offsets
}

fn partitions_of(positions: [Position]) -> Set<Str> {
  claim every name: Text { result.has(name) == (offset_in(positions, name) is not none) }

  var names = Set<Str>()
  names.reserve(positions.size)
  for position in positions { names.add(position.partition) }

  names
}
