// Says why a pipeline can't resume. A start names the first fault that it finds, and once it has
// checked the pipeline itself, it looks at these in turn:
// 1. the stored manifests, in `Stored.resume_point`
// 2. the plan's version, in `check_version`
// 3. the handover from the latest manifest's stages to the pipeline's, in `check_handover`.

import ./manifest { Manifest, Version }
import ./plan {
  Change, Decisions, Plan, applying, decides_position, decides_snapshot, has_changes_at_zero,
  has_wrong_version, is_bad_change, sends_position, sends_snapshot,
}
import ./protocol { Checkpoint }
import ./topology { Topology }

// Why the pipeline can't resume. Going back to an older checkpoint would repeat committed output.
pub type CannotResume =
  // The latest checkpoint has two manifests that differ.
  | conflicting_manifests(Checkpoint)
  // This stage gets no snapshot from the latest checkpoint, and no plan adds it.
  | stage_added(Text)
  // The latest checkpoint has a snapshot of this stage, whose state and output would be lost.
  | stage_removed(Text)
  // The latest checkpoint has this version, which is neither the plan's nor the one before.
  | wrong_version(Version)
  // The change at this index, from 0, names something that isn't there, or goes against another.
  // Or it's the first change of a plan of version 0, which could never apply.
  | bad_change(Size)
  // The plan removes this stage, and neither moves nor retires its position in this partition.
  | position_lost(stage: Text, partition: Text)
  // This stage would get positions in this partition from two stages of the latest checkpoint.
  | partition_clash(stage: Text, partition: Text)

pub CannotResume is Shown {
  fn text(self) -> Text {
    match self {
      :conflicting_manifests(checkpoint) => "checkpoint {checkpoint} has two different manifests"
      :stage_added(stage) => "{stage} is in the pipeline, but not in its latest checkpoint"
      :stage_removed(stage) => "{stage} is in the latest checkpoint, but not in the pipeline"
      :wrong_version(version) =>
        "the plan doesn't follow the latest checkpoint's version, {version}"
      :bad_change(at) => "the plan's change at index {at} can't be made"
      :position_lost(stage, partition) => "the position of {stage} in {partition} would be lost"
      :partition_clash(stage, partition) => "{stage} would get {partition} from two stages"
    }
  }
}

// Checks the plan's version against that of the latest checkpoint, if there is one.
pub fn check_version(plan: Plan?, latest: Version?) fails CannotResume {
  claim if fails reason {
    is_version_fault(reason, plan, latest)
  } else {
    every fault: CannotResume { not is_version_fault(fault, plan, latest) }
  }

  // A plan that passes has a version that it applies to, or else nothing to apply.
  claim if succeeds and plan is some(given) {
    any version: Version { applying(plan, version) == given.changes }
  }

  given = plan else return
  if latest is some(version)
      and given.version != version
      and version.checked_add(1) != given.version {
    fail :wrong_version(version)
  }

  // No version comes before 0, so these changes could never be made.
  if given.version == 0 and not given.changes.is_empty() { fail :bad_change(0) }

  // This names the version that the second claim asks for. If there are no changes, any will do.
  spec applies_to = if given.changes.is_empty() { 0 } else { given.version - 1 }
  prove applying(plan, applies_to) == given.changes
}

// Whether the plan has this fault because of its version, whatever the stages are.
pub spec fn is_version_fault(reason: CannotResume, plan: Plan?, latest: Version?) -> Bool {
  if latest is some(version) and has_wrong_version(plan, version) {
    reason == :wrong_version(version)
  } else {
    reason == :bad_change(0) and has_changes_at_zero(plan)
  }
}

// Checks that the changes, if there are any, lead from the manifest's stages to the pipeline's.
pub fn check_handover(manifest: Manifest, topology: Topology, decisions: Decisions)
    fails CannotResume {
  claim if fails reason {
    is_handover_fault(reason, manifest, topology, decisions.changes)
  } else {
    decisions.are_distinct() and every fault: CannotResume {
      not is_handover_fault(fault, manifest, topology, decisions.changes)
    }
  }

  if decisions.first_bad_change(manifest, topology) is some(at) { fail :bad_change(at) }
  if first_added(manifest, topology, decisions) is some(stage) { fail :stage_added(stage) }
  if first_removed(manifest, topology, decisions) is some(stage) { fail :stage_removed(stage) }

  // Only a change can lose a position or make two clash, and most restarts have none.
  if decisions.changes.is_empty() { return }

  if lost_positions(manifest, decisions).min() is some((stage, partition)) {
    fail :position_lost(stage, partition)
  }

  if clashes(manifest, decisions).min() is some((stage, partition)) {
    fail :partition_clash(stage, partition)
  }
}

// Whether the manifest, the stages and the changes really have this fault.
pub spec fn is_handover_fault(
  reason: CannotResume,
  manifest: Manifest,
  topology: Topology,
  changes: [Change],
) -> Bool {
  match reason {
    :bad_change(at) => is_bad_change(changes, at, manifest, topology)
    :stage_added(stage) => topology.has_stage(stage)
      and not changes.has(:add(stage))
      and every from, _ in manifest.positions { not sends_snapshot(changes, from, stage) }
    :stage_removed(stage) => manifest.positions.has(stage)
      and not topology.has_stage(stage)
      and not decides_snapshot(changes, stage)
    :position_lost(stage, partition) => is_lost(manifest, changes, stage, partition)
    :partition_clash(stage, partition) => is_clash(manifest, changes, stage, partition)
    :conflicting_manifests(_) | :wrong_version(_) => false
  }
}

spec fn is_lost(manifest: Manifest, changes: [Change], stage: Str, partition: Str) -> Bool {
  manifest.has_position(stage, partition)
    and changes.has(:remove(stage))
    and not decides_position(changes, stage, partition)
}

spec fn is_clash(manifest: Manifest, changes: [Change], stage: Str, partition: Str) -> Bool {
  any one, _ in manifest.positions {
    any other, _ in manifest.positions {
      one != other
        and hands_over(manifest, changes, one, partition, stage)
        and hands_over(manifest, changes, other, partition, stage)
    }
  }
}

spec fn hands_over(
  manifest: Manifest,
  changes: [Change],
  from: Str,
  partition: Str,
  to: Str,
) -> Bool {
  manifest.has_position(from, partition) and sends_position(changes, from, partition, to)
}

fn first_added(manifest: Manifest, topology: Topology, decisions: Decisions) -> Text? {
  proved require every change in decisions.changes {
    if change is :rename(from, _) { manifest.positions.has(from) }
  }

  claim if result is some(stage) {
    is_handover_fault(:stage_added(stage), manifest, topology, decisions.changes)
  }

  claim if result is none {
    every stage: Text {
      not is_handover_fault(:stage_added(stage), manifest, topology, decisions.changes)
    }
  }

  renamed = decisions.rename_targets()
  for stage, _ in topology.senders {
    keeps_own = manifest.positions.has(stage) and not decisions.gives_up(stage)
    if not keeps_own and not renamed.has(stage) and not decisions.adds(stage) { return stage }
  }

  none
}

fn first_removed(manifest: Manifest, topology: Topology, decisions: Decisions) -> Text? {
  claim if result is some(stage) {
    is_handover_fault(:stage_removed(stage), manifest, topology, decisions.changes)
  }

  claim if result is none {
    every stage: Text {
      not is_handover_fault(:stage_removed(stage), manifest, topology, decisions.changes)
    }
  }

  for stage, _ in manifest.positions {
    if not topology.has_stage(stage) and not decisions.gives_up(stage) { return stage }
  }

  none
}

fn lost_positions(manifest: Manifest, decisions: Decisions) -> List<(Str, Str)> {
  proved require decisions.are_distinct()
  claim every stage: Text {
    every partition: Text {
      result.has((stage, partition)) == is_lost(manifest, decisions.changes, stage, partition)
    }
  }

  var lost = List<(Str, Str)>()
  for from, positions in manifest.positions {
    invariant every stage: Text {
      every partition: Text {
        lost.has((stage, partition))
          == (is_lost(manifest, decisions.changes, stage, partition) and not _rest.has(stage))
      }
    }

    spec before = lost
    for at, position in positions {
      invariant every stage: Text {
        every partition: Text {
          lost.has((stage, partition))
            == (before.has((stage, partition))
              or (stage == from
                and is_lost(manifest, decisions.changes, stage, partition)
                and positions[..at].any(earlier => earlier.partition == partition)))
        }
      }

      if decisions.position_target(from, position.partition) is none
          and not decisions.retires(from, position.partition) {
        lost.push((from, position.partition))
      }
    }
  }

  lost
}

// Returns each stage and partition for which positions would come from two stages.
fn clashes(manifest: Manifest, decisions: Decisions) -> List<(Str, Str)> {
  proved require decisions.are_distinct()
  claim every stage: Text {
    every partition: Text {
      result.has((stage, partition)) == is_clash(manifest, decisions.changes, stage, partition)
    }
  }

  var givers = Map<(Str, Str), Str>(), found = List<(Str, Str)>()
  for from, positions in manifest.positions {
    invariant every (to, partition), giver in givers {
      hands_over(manifest, decisions.changes, giver, partition, to)
    }

    invariant every (to, partition) in found {
      is_clash(manifest, decisions.changes, to, partition)
    }

    invariant every name, _ in manifest.positions {
      every to: Text {
        every partition: Text {
          if not _rest.has(name) and hands_over(manifest, decisions.changes, name, partition, to) {
            givers.get((to, partition)) is some(giver)
              and (giver == name or found.has((to, partition)))
          }
        }
      }
    }

    spec givers_before = givers
    spec found_before = found
    for at, position in positions {
      invariant every (to, partition), giver in givers {
        hands_over(manifest, decisions.changes, giver, partition, to)
      }

      invariant every (to, partition) in found {
        is_clash(manifest, decisions.changes, to, partition)
      }

      invariant every key, giver in givers_before { givers.get(key) == giver }
      invariant every key in found_before { found.has(key) }
      invariant every earlier in positions[..at] {
        every to: Text {
          if sends_position(decisions.changes, from, earlier.partition, to) {
            givers.get((to, earlier.partition)) is some(giver)
              and (giver == from or found.has((to, earlier.partition)))
          }
        }
      }

      to = decisions.position_target(from, position.partition) else continue
      if givers.get_or_insert((to, position.partition), from) != from {
        found.push((to, position.partition))
      }
    }
  }

  found
}
