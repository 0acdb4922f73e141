// Shares out a checkpoint's snapshots and positions among the stages that resume from it.

import ./manifest { Manifest, Position }
import ./recovery { CannotResume }
import ./topology { Topology }

// What one stage resumes from.
pub data Assignment {
  // The stages of the manifest whose snapshots it loads, in order of name.
  snapshots: List<Text> = [],
  // In order of the names that they were stored under, and then as they were stored.
  positions: List<Position> = [],
}

// Gives every stage nothing.
pub fn empty_assignments(topology: Topology) -> Map<Text, Assignment> {
  Map.of(topology.senders.keys(), stage => (stage, Assignment {}))
}

// Gives each stage its own snapshot and positions.
pub fn assign(manifest: Manifest, topology: Topology) -> Map<Text, Assignment> fails CannotResume {
  for stage, _ in topology.senders {
    if not manifest.positions.has(stage) { fail :stage_added(stage) }
  }

  var assignments = empty_assignments(topology)
  for stage, positions in manifest.positions {
    if not topology.has_stage(stage) { fail :stage_removed(stage) }
    assignments[stage] = Assignment { snapshots: [stage], positions }
  }

  assignments
}
