// Begins a run of a pipeline, from its settings and from what earlier runs left in storage.

part of aligner

pub type Timeout = Duration where it > 0s, "has to be positive"

pub data Settings {
  // How long the stages have to save a checkpoint before it's abandoned.
  timeout: Timeout,
  // How many complete checkpoints stay in storage. A restart only ever uses the latest.
  keep: KeepCount = 1,
  // Whether a manifest keeps the positions that a stage leaves out of its `saved`. Only a plan then
  // takes a partition away from a stage.
  carry_positions: Bool = false,
}

pub data Start {
  aligner: Aligner,
  // The manifest of the latest complete checkpoint, as it was stored. If there's none, the pipeline
  // starts from the beginning.
  resume_from: Manifest?,
  // For each stage, which snapshots of that checkpoint it loads, and the positions it goes on from.
  assignments: Map<Text, Assignment>,
  // A commit that the crash may have cut short, and deletions of what's no longer needed. Any
  // uncommitted output from after `resume_from` has to be dropped, since it will be made again.
  actions: List<Action>,
}

// Starts a run of a pipeline, either for the first time or after a crash. Any earlier run has to
// have stopped before its storage is listed, and its streams have to be emptied. Each write of a
// manifest has to have landed by then, or never be able to.
export fn start(stages: [Stage], settings: Settings, stored: Stored) -> Start
    fails BadPipeline | CannotResume {
  claim if succeeds {
    identical(result, start_with_plan(stages, settings, stored, none))
  }

  // **No plan.** It resumes exactly when the latest manifest has just these stages, and no other
  // contradicts it.
  claim if succeeds { stored.resumes_from(result.resume_from) }
  claim if succeeds and result.resume_from is some(manifest) {
    stored.is_usable_without_plan(manifest, result.aligner.topology)
      and are_as_stored(result.assignments, manifest)
  }

  claim if fails BadPipeline(fault) { fault.is_true_of(stages) }
  claim if fails CannotResume(_) {
    any manifest in stored.manifests {
      stored.resumes_from(manifest) and every topology: Topology {
        if topology.matches(stages) { not stored.is_usable_without_plan(manifest, topology) }
      }
    }
  }

  start_with_plan(stages, settings, stored, none)
}

// Starts a run as `start` does, but with a plan, the stages may differ from the latest
// checkpoint's.
export fn start_with_plan(stages: [Stage], settings: Settings, stored: Stored, plan: Plan?) -> Start
    fails BadPipeline | CannotResume {
  // The aligner has exactly these stages, and all their inputs are live.
  claim if succeeds { result.aligner.topology.matches(stages) }
  claim if succeeds {
    result.aligner.timeout == settings.timeout and result.aligner.retention.limit == settings.keep
  }

  // It fails only for a fault that the stages or the plan have, or a latest manifest that can't be
  // used.
  claim if fails BadPipeline(fault) { fault.is_true_of(stages) }
  claim if fails CannotResume(reason) and stored.manifests.is_empty() {
    is_version_fault(reason, plan, none)
  }

  claim if fails CannotResume(reason) and not stored.manifests.is_empty() {
    any manifest in stored.manifests {
      stored.resumes_from(manifest) and every topology: Topology {
        if topology.matches(stages) { stored.is_reason_to_refuse(reason, manifest, topology, plan) }
      }
    }
  }

  // No stage waits for a marker from one that doesn't exist.
  claim if succeeds {
    every input: Input {
      if result.aligner.topology.is_live(input) { result.aligner.topology.has_stage(input.from) }
    }
  }

  // **Restart.** It resumes from the stored manifest with the highest number, if there is one.
  claim if succeeds { stored.resumes_from(result.resume_from) }
  claim if succeeds and result.resume_from is some(manifest) {
    every reason: CannotResume {
      not stored.is_reason_to_refuse(reason, manifest, result.aligner.topology, plan)
    }
  }

  // **Assignments.** Each stage gets what the plan sends it, or nothing on a first run.
  claim if succeeds {
    every stage: Text {
      result.assignments.has(stage) == result.aligner.topology.has_stage(stage)
    }
  }

  claim if succeeds {
    match result.resume_from {
      some(manifest) =>
        follow_changes(result.assignments, manifest, applying(plan, manifest.version))
      none => every _, assignment in result.assignments { assignment == Assignment {} }
    }
  }

  // Wherever they're sent, no snapshot or position is lost, altered or given to two stages.
  claim if succeeds and result.resume_from is some(manifest) {
    lose_and_repeat_nothing(result.assignments, manifest, applying(plan, manifest.version))
  }

  // **Carrying.** With that setting on, each stage begins with the offsets that it's given.
  claim if succeeds {
    (result.aligner.carry is not none) == settings.carry_positions
  }

  claim if succeeds and result.aligner.carry is some(carry) {
    every stage, assignment in result.assignments {
      carry.as_of(stage) == result.aligner.last_begun and every partition: Text {
        carry.offset(stage, partition) == offset_in(assignment.positions, partition)
      }
    }
  }

  // **Versions.** A run's manifests get its plan's version, and the plan leaves those as they are.
  claim if succeeds {
    result.aligner.version == (plan?.version else result.resume_from?.version else 0)
  }

  claim if succeeds
      and result.resume_from is some(manifest)
      and manifest.version == result.aligner.version {
    are_as_stored(result.assignments, manifest)
  }

  // It accepts no plan whose changes would be ignored whatever storage held.
  claim if succeeds { not has_changes_at_zero(plan) }
  claim if succeeds and plan is some(given) {
    any version: Version { applying(plan, version) == given.changes }
  }

  // It goes on from that checkpoint, with no other under way.
  claim if succeeds {
    result.aligner.latest_complete() == result.resume_from?.checkpoint
  }

  claim if succeeds {
    result.aligner.round is none and result.aligner.history == [] and result.aligner.told == []
  }

  // It commits that checkpoint, and otherwise only deletes ones that can be spared.
  claim if succeeds and result.resume_from is some(manifest) {
    result.actions.has(:commit(manifest.checkpoint))
  }

  claim if succeeds {
    every action in result.actions {
      match action {
        :commit(checkpoint) => result.resume_from?.checkpoint == checkpoint
        :delete(checkpoint) => result.aligner.can_spare(checkpoint)
        else => false
      }
    }
  }

  // It keeps the latest complete checkpoints. The rest is deleted, and no number is used again.
  claim if succeeds {
    stored.are_latest(result.aligner.retention.kept(), settings.keep)
  }

  claim if succeeds {
    every checkpoint: Checkpoint {
      if stored.has(checkpoint) {
        checkpoint <= result.aligner.last_begun
          and (result.aligner.retention.kept().has(checkpoint)
            or result.actions.has(:delete(checkpoint)))
      }
    }
  }

  topology = Topology(stages)
  resume_from = stored.resume_point()
  check_version(plan, resume_from?.version)
  assignments = match resume_from {
    some(manifest) => assign(manifest, topology, changes_due(plan, manifest.version))
    none => empty_assignments(topology)
  }

  retention = Retention(settings.keep, stored.complete())
  found = stored.all()
  prove stored.are_latest(retention.kept(), settings.keep)
  prove every checkpoint in retention.kept() { found.has(checkpoint) }

  actions = first_actions(resume_from?.checkpoint, found, retention)
  last_begun = found.last() else 0
  version = plan?.version else resume_from?.version else 0
  carry: Carry? = if settings.carry_positions { Carry(assignments, last_begun) } else { none }
  aligner = Aligner { topology, timeout: settings.timeout, retention, version, last_begun, carry }
  Start { aligner, resume_from, assignments, actions }
}

// Commits the latest complete checkpoint again, and deletes each one that was found and isn't kept.
fn first_actions(latest: Checkpoint?, found: [Checkpoint], retention: Retention) -> List<Action> {
  var actions = List<Action>()
  if latest is some(checkpoint) { actions.push(:commit(checkpoint)) }
  for at, checkpoint in found {
    invariant if latest is some(number) { actions.has(:commit(number)) }
    invariant every earlier in found[..at] {
      retention.keeps(earlier) or actions.has(:delete(earlier))
    }

    if not retention.keeps(checkpoint) { actions.push(:delete(checkpoint)) }
  }

  actions
}
