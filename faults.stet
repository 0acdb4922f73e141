// Finds the reasons why some changes can't lead from a manifest to a pipeline.

import ./manifest { Manifest }
import ./plan {
  Change, Decisions, decides_position, decides_snapshot, is_bad_change, sends_position,
  sends_snapshot,
}
import ./recovery { CannotResume }
import ./topology { Topology }

// Whether the manifest, the stages and the changes really have this fault.
pub spec fn is_fault(
  reason: CannotResume,
  manifest: Manifest,
  topology: Topology,
  changes: [Change],
) -> Bool {
  match reason {
    :bad_change(at) => is_bad_change(changes, at, manifest, topology)
    :stage_added(stage) => topology.has_stage(stage)
      and not changes.has(:add(stage))
      and every from, _ in manifest.positions { not sends_snapshot(changes, from, stage) }
    :stage_removed(stage) => manifest.positions.has(stage)
      and not topology.has_stage(stage)
      and not decides_snapshot(changes, stage)
    :position_lost(stage, partition) => is_lost(manifest, changes, stage, partition)
    :partition_clash(stage, partition) => is_clash(manifest, changes, stage, partition)
    :conflicting_manifests(_) | :wrong_version(_) => false
  }
}

spec fn is_lost(manifest: Manifest, changes: [Change], stage: Str, partition: Str) -> Bool {
  manifest.has_position(stage, partition)
    and changes.has(:remove(stage))
    and not decides_position(changes, stage, partition)
}

spec fn is_clash(manifest: Manifest, changes: [Change], stage: Str, partition: Str) -> Bool {
  any one, _ in manifest.positions {
    any other, _ in manifest.positions {
      one != other
        and hands_over(manifest, changes, one, partition, stage)
        and hands_over(manifest, changes, other, partition, stage)
    }
  }
}

spec fn hands_over(
  manifest: Manifest,
  changes: [Change],
  from: Str,
  partition: Str,
  to: Str,
) -> Bool {
  manifest.has_position(from, partition) and sends_position(changes, from, partition, to)
}

pub fn first_added(manifest: Manifest, topology: Topology, decisions: Decisions) -> Text? {
  proved require decisions.are_distinct()
  claim if result is some(stage) {
    is_fault(:stage_added(stage), manifest, topology, decisions.changes)
  }

  claim if result is none {
    every stage: Text {
      not is_fault(:stage_added(stage), manifest, topology, decisions.changes)
    }
  }

  var targets = Set<Str>()
  for from, _ in manifest.positions {
    invariant every to: Text {
      targets.has(to) == any name, _ in manifest.positions {
        not _rest.has(name) and sends_snapshot(decisions.changes, name, to)
      }
    }

    if decisions.snapshot_target(from) is some(to) { targets.add(to) }
  }

  for stage, _ in topology.senders {
    invariant every name: Text {
      if topology.has_stage(name) and not _rest.has(name) {
        targets.has(name) or decisions.changes.has(:add(name))
      }
    }

    if not targets.has(stage) and not decisions.adds(stage) { return stage }
  }

  none
}

pub fn first_removed(manifest: Manifest, topology: Topology, decisions: Decisions) -> Text? {
  claim if result is some(stage) {
    is_fault(:stage_removed(stage), manifest, topology, decisions.changes)
  }

  claim if result is none {
    every stage: Text {
      not is_fault(:stage_removed(stage), manifest, topology, decisions.changes)
    }
  }

  for stage, _ in manifest.positions {
    if not topology.has_stage(stage) and not decisions.gives_up(stage) { return stage }
  }

  none
}

pub fn lost_positions(manifest: Manifest, decisions: Decisions) -> List<(Str, Str)> {
  proved require decisions.are_distinct()
  claim every stage: Text {
    every partition: Text {
      result.has((stage, partition)) == is_lost(manifest, decisions.changes, stage, partition)
    }
  }

  var lost = List<(Str, Str)>()
  for from, positions in manifest.positions {
    invariant every stage: Text {
      every partition: Text {
        lost.has((stage, partition))
          == (is_lost(manifest, decisions.changes, stage, partition) and not _rest.has(stage))
      }
    }

    spec before = lost
    for at, position in positions {
      invariant every stage: Text {
        every partition: Text {
          lost.has((stage, partition))
            == (before.has((stage, partition))
              or (stage == from
                and is_lost(manifest, decisions.changes, stage, partition)
                and positions[..at].any(earlier => earlier.partition == partition)))
        }
      }

      if decisions.position_target(from, position.partition) is none
          and not decisions.retires(from, position.partition) {
        lost.push((from, position.partition))
      }
    }
  }

  lost
}

// Returns each stage and partition for which positions would come from two stages.
pub fn clashes(manifest: Manifest, decisions: Decisions) -> List<(Str, Str)> {
  proved require decisions.are_distinct()
  claim every stage: Text {
    every partition: Text {
      result.has((stage, partition)) == is_clash(manifest, decisions.changes, stage, partition)
    }
  }

  var givers = Map<(Str, Str), Str>(), found = List<(Str, Str)>()
  for from, positions in manifest.positions {
    invariant every (to, partition), giver in givers {
      hands_over(manifest, decisions.changes, giver, partition, to)
    }

    invariant every (to, partition) in found {
      is_clash(manifest, decisions.changes, to, partition)
    }

    invariant every name, _ in manifest.positions {
      every to: Text {
        every partition: Text {
          if not _rest.has(name) and hands_over(manifest, decisions.changes, name, partition, to) {
            givers.get((to, partition)) is some(giver)
              and (giver == name or found.has((to, partition)))
          }
        }
      }
    }

    spec givers_before = givers
    spec found_before = found
    for at, position in positions {
      invariant every (to, partition), giver in givers {
        hands_over(manifest, decisions.changes, giver, partition, to)
      }

      invariant every (to, partition) in found {
        is_clash(manifest, decisions.changes, to, partition)
      }

      invariant every key, giver in givers_before { givers.get(key) == giver }
      invariant every key in found_before { found.has(key) }
      invariant every earlier in positions[..at] {
        every to: Text {
          if sends_position(decisions.changes, from, earlier.partition, to) {
            givers.get((to, earlier.partition)) is some(giver)
              and (giver == from or found.has((to, earlier.partition)))
          }
        }
      }

      to = decisions.position_target(from, position.partition) else continue
      if givers.get_or_insert((to, position.partition), from) != from {
        found.push((to, position.partition))
      }
    }
  }

  found
}
