// Shares out a checkpoint's snapshots and positions among the stages that resume from it.

import ./faults { CannotResume, check_handover, is_handover_fault }
import ./manifest { Manifest, Position }
import ./plan { Change, Decisions, decides_position, sends_position, sends_snapshot }
import ./topology { Topology }

// What one stage resumes from.
pub data Assignment {
  // The stages of the manifest whose snapshots it loads, in order of name.
  snapshots: List<Text> = [],
  // In order of the names that they were stored under, and then as they were stored.
  positions: List<Position> = [],
}

// Gives every stage nothing.
pub fn empty_assignments(topology: Topology) -> Map<Text, Assignment> {
  claim every stage: Text { result.has(stage) == topology.has_stage(stage) }
  claim every _, assignment in result { assignment == Assignment {} }

  Map.of(topology.senders.keys(), stage => (stage, Assignment {}))
}

// Gives each snapshot and position to the stage that these changes mean it for.
pub fn assign(manifest: Manifest, topology: Topology, changes: [Change]) -> Map<Text, Assignment>
    fails CannotResume {
  claim if fails reason { is_handover_fault(reason, manifest, topology, changes) }
  claim if succeeds {
    every reason: CannotResume { not is_handover_fault(reason, manifest, topology, changes) }
  }

  claim if succeeds {
    every stage: Text { result.has(stage) == topology.has_stage(stage) }
  }

  claim if succeeds { follow_changes(result, manifest, changes) }
  claim if succeeds { lose_and_repeat_nothing(result, manifest, changes) }
  claim if succeeds and changes.is_empty() { are_as_stored(result, manifest) }

  decisions = Decisions(changes)
  check_handover(manifest, topology, decisions)
  if changes.is_empty() {
    assign_by_name(manifest)
  } else {
    share_out(manifest, topology, decisions)
  }
}

// Whether these are the manifest's stages, each with its own snapshot and positions.
pub spec fn are_as_stored(assignments: Map<Text, Assignment>, manifest: Manifest) -> Bool {
  every stage: Text { assignments.has(stage) == manifest.positions.has(stage) }
    and every stage, assignment in assignments {
      assignment.snapshots == [stage] and assignment.positions == stored_under(manifest, stage)
    }
}

// Whether each stage has just what the changes send it, in the right order.
pub spec fn follow_changes(
  assignments: Map<Text, Assignment>,
  manifest: Manifest,
  changes: [Change],
) -> Bool {
  opaque
  every to, assignment in assignments {
    is_share_of(assignment, to, manifest.positions.keys().sorted(), manifest, changes)
  }
}

spec fn is_share_of(
  assignment: Assignment,
  to: Str,
  names: [Text],
  manifest: Manifest,
  changes: [Change],
) -> Bool {
  assignment.snapshots == names.filter(from => sends_snapshot(changes, from, to))
    and assignment.positions
      == names.flat_map(from => sent(stored_under(manifest, from), changes, from, to))
}

spec fn stored_under(manifest: Manifest, stage: Str) -> List<Position> {
  manifest.positions.get(stage) else []
}

spec fn sent(positions: [Position], changes: [Change], from: Str, to: Str) -> List<Position> {
  positions.filter(position => sends_position(changes, from, position.partition, to))
}

// Whether the stages, between them, have each snapshot that isn't removed and each position that
// isn't retired, just as often as the manifest does, and nothing else.
pub spec fn lose_and_repeat_nothing(
  assignments: Map<Text, Assignment>,
  manifest: Manifest,
  changes: [Change],
) -> Bool {
  opaque
  every from: Text {
    snapshot_count(assignments, from)
      == Int(manifest.positions.has(from) and not changes.has(:remove(from)))
  }
    and every position: Position {
      position_count(assignments, position)
        == manifest.positions.keys().sum(from => unretired_count(manifest, changes, from, position))
    }
}

spec fn snapshot_count(assignments: Map<Text, Assignment>, from: Text) -> Int {
  assignments.values().sum(assignment => assignment.snapshots.count_of(from))
}

spec fn position_count(assignments: Map<Text, Assignment>, position: Position) -> Int {
  assignments.values().sum(assignment => assignment.positions.count_of(position))
}

spec fn unretired_count(
  manifest: Manifest,
  changes: [Change],
  from: Str,
  position: Position,
) -> Int {
  if changes.has(:retire(from, position.partition)) {
    0
  } else {
    stored_under(manifest, from).count_of(position)
  }
}

// Most restarts have no changes to make, and needn't look up each position.
fn assign_by_name(manifest: Manifest) -> Map<Text, Assignment> {
  claim follow_changes(result, manifest, [])
  claim lose_and_repeat_nothing(result, manifest, [])
  claim are_as_stored(result, manifest)

  spec names = manifest.positions.keys()
  var assignments = Map<Text, Assignment>()
  for stage, positions in manifest.positions {
    invariant assignments.size + _rest.size() == names.size
    invariant every name: Text { assignments.has(name) == names[..assignments.size].has(name) }
    invariant every name, assignment in assignments {
      assignment.snapshots == [name] and assignment.positions == stored_under(manifest, name)
    }

    invariant every from: Text {
      snapshot_count(assignments, from) == Int(assignments.has(from))
    }

    invariant every position: Position {
      position_count(assignments, position)
        == names[..assignments.size].sum(from => unretired_count(manifest, [], from, position))
    }

    assignments[stage] = Assignment { snapshots: [stage], positions }
  }

  prove every to, assignment in assignments {
    is_share_of(assignment, to, names.sorted(), manifest, [])
  } by {
    own_share(to, names.sorted(), manifest)
  }

  assignments
}

proof fn own_share(to: Text, names: [Text], manifest: Manifest) {
  require every i in 0..names.size {
    every j in 0..i { names[i] != names[j] }
  }

  claim names.filter(from => sends_snapshot([], from, to)) == if names.has(to) { [to] } else { [] }
  claim names.flat_map(from => sent(stored_under(manifest, from), [], from, to))
    == if names.has(to) { stored_under(manifest, to) } else { [] }

  if names.size > 0 { own_share(to, names[..names.size - 1], manifest) }
}

fn share_out(
  manifest: Manifest,
  topology: Topology,
  decisions: Decisions,
) -> Map<Text, Assignment> {
  proved require decisions.are_distinct()
  proved require every reason: CannotResume {
    not is_handover_fault(reason, manifest, topology, decisions.changes)
  }

  claim every stage: Text { result.has(stage) == topology.has_stage(stage) }
  claim follow_changes(result, manifest, decisions.changes)
  claim lose_and_repeat_nothing(result, manifest, decisions.changes)

  spec changes = decisions.changes
  var assignments = empty_assignments(topology)
  names = manifest.positions.keys().sorted()
  for at, from in names {
    invariant every stage: Text { assignments.has(stage) == topology.has_stage(stage) }
    invariant every to, assignment in assignments {
      is_share_of(assignment, to, names[..at], manifest, changes)
    }

    invariant every name: Text {
      snapshot_count(assignments, name)
        == Int(names[..at].has(name) and not changes.has(:remove(name)))
    }

    invariant every position: Position {
      position_count(assignments, position)
        == names[..at].sum(name => unretired_count(manifest, changes, name, position))
    }

    prove not is_handover_fault(:stage_removed(from), manifest, topology, changes)
    prove every position in manifest.positions[from] {
      not is_handover_fault(:position_lost(from, position.partition), manifest, topology, changes)
    }

    if decisions.snapshot_target(from) is some(to) { assignments[to].snapshots.push(from) }
    share_positions(edit assignments, from, manifest.positions[from], decisions)
  }

  assignments
}

fn share_positions(
  edit assignments: Map<Text, Assignment>,
  from: Str,
  positions: [Position],
  decisions: Decisions,
) {
  proved require decisions.are_distinct()
  proved require every position in positions {
    decisions.changes.has(:retire(from, position.partition))
      or not decisions.changes.has(:remove(from))
      or decides_position(decisions.changes, from, position.partition)
  }

  claim every stage: Text { assignments.has(stage) == (old assignments).has(stage) }
  claim every to, assignment in assignments {
    assignment.snapshots == (old assignments)[to].snapshots
      and assignment.positions
        == (old assignments)[to].positions + sent(positions, decisions.changes, from, to)
  }

  claim every name: Text {
    snapshot_count(assignments, name) == snapshot_count(old assignments, name)
  }

  claim every position: Position {
    position_count(assignments, position)
      == position_count(old assignments, position)
        + if decisions.changes.has(:retire(from, position.partition)) {
          0
        } else {
          positions.count_of(position)
        }
  }

  for at, position in positions {
    invariant every stage: Text { assignments.has(stage) == (old assignments).has(stage) }
    invariant every to, assignment in assignments {
      assignment.snapshots == (old assignments)[to].snapshots
        and assignment.positions
          == (old assignments)[to].positions + sent(positions[..at], decisions.changes, from, to)
    }

    invariant every name: Text {
      snapshot_count(assignments, name) == snapshot_count(old assignments, name)
    }

    invariant every counted: Position {
      position_count(assignments, counted)
        == position_count(old assignments, counted)
          + if decisions.changes.has(:retire(from, counted.partition)) {
            0
          } else {
            positions[..at].count_of(counted)
          }
    }

    to = decisions.position_target(from, position.partition) else continue
    assignments[to].positions.push(position)
  }
}
