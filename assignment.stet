// Shares out a checkpoint's snapshots and positions among the stages that resume from it.

import ./manifest { Manifest, Position }
import ./plan { Change, Decisions }
import ./recovery { CannotResume }
import ./topology { Topology }

// What one stage resumes from.
pub data Assignment {
  // The stages of the manifest whose snapshots it loads, in order of name.
  snapshots: List<Text> = [],
  // In order of the names that they were stored under, and then as they were stored.
  positions: List<Position> = [],
}

// Gives every stage nothing.
pub fn empty_assignments(topology: Topology) -> Map<Text, Assignment> {
  Map.of(topology.senders.keys(), stage => (stage, Assignment {}))
}

// Gives each snapshot and position to the stage that these changes mean it for.
pub fn assign(manifest: Manifest, topology: Topology, changes: [Change]) -> Map<Text, Assignment>
    fails CannotResume {
  if changes.is_empty() { return assign_by_name(manifest, topology) }

  decisions = Decisions(changes)
  if decisions.first_bad_change(manifest, topology) is some(at) { fail :bad_change(at) }
  check_stages(manifest, topology, decisions)
  check_positions(manifest, decisions)

  var assignments = empty_assignments(topology)
  for from in manifest.positions.keys().sorted() {
    if decisions.snapshot_target(from) is some(to) { assignments[to].snapshots.push(from) }
    for position in manifest.positions[from] {
      to = decisions.position_target(from, position.partition) else continue
      assignments[to].positions.push(position)
    }
  }

  assignments
}

// Most restarts have no changes to make, and needn't look up each position.
fn assign_by_name(manifest: Manifest, topology: Topology) -> Map<Text, Assignment>
    fails CannotResume {
  var assignments = Map<Text, Assignment>()
  for stage, _ in topology.senders {
    positions = manifest.positions.get(stage) else fail :stage_added(stage)
    assignments[stage] = Assignment { snapshots: [stage], positions }
  }

  for stage, _ in manifest.positions {
    if not topology.has_stage(stage) { fail :stage_removed(stage) }
  }

  assignments
}

fn check_stages(manifest: Manifest, topology: Topology, decisions: Decisions) fails CannotResume {
  var targets = Set<Str>()
  for from, _ in manifest.positions {
    if decisions.snapshot_target(from) is some(to) { targets.add(to) }
  }

  for stage, _ in topology.senders {
    if not targets.has(stage) and not decisions.adds(stage) { fail :stage_added(stage) }
  }

  for from, _ in manifest.positions {
    if decisions.snapshot_target(from) is some(to) and not topology.has_stage(to) {
      fail :stage_removed(from)
    }
  }
}

fn check_positions(manifest: Manifest, decisions: Decisions) fails CannotResume {
  // Only a position that changes stage can bring a clash, so the rest are just looked up.
  var lost = List<(Str, Str)>(), arrivals = Map<(Str, Str), Str>()
  for from, positions in manifest.positions {
    for position in positions {
      match decisions.position_target(from, position.partition) {
        some(to) => if to != from { arrivals[(to, position.partition)] = from }
        none => if not decisions.retires(from, position.partition) {
          lost.push((from, position.partition))
        }
      }
    }
  }

  if lost.min() is some((stage, partition)) { fail :position_lost(stage, partition) }

  var clashes = List<(Str, Str)>()
  for from, positions in manifest.positions {
    for position in positions {
      to = decisions.position_target(from, position.partition) else continue
      if arrivals.get((to, position.partition)) is some(other) and other != from {
        clashes.push((to, position.partition))
      }
    }
  }

  if clashes.min() is some((stage, partition)) { fail :partition_clash(stage, partition) }
}
