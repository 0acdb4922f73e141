// Tells the stages of a pipeline when to pause inputs, save state and release output, so that a
// restart has one consistent place to resume. The pipeline reports each `Event`, and carries out
// the `Action`s that come back. It keeps the records, the threads, the storage and the clock.

import ./assignment {
  Assignment, are_as_stored, assign, empty_assignments, follow_changes, lose_and_repeat_nothing,
}
import ./carry { Carry, offset_in }
import ./faults { CannotResume, check_version, is_version_fault }
import ./manifest { Manifest, Position, Version, first_repeat, has_distinct_partitions }
import ./plan { Plan, applying, changes_due, has_changes_at_zero }
import ./protocol { Action, Checkpoint, Event, Refusal }
import ./recovery { Stored }
import ./retention { KeepCount, Retention }
import ./round { Round }
import ./topology { BadPipeline, Input, Stage, Topology }

pub type Timeout = Duration where it > 0s, "has to be positive"

pub data Settings {
  // How long the stages have to save a checkpoint before it's abandoned.
  timeout: Timeout,
  // How many complete checkpoints stay in storage. A restart only ever uses the latest.
  keep: KeepCount = 1,
  // Whether a manifest keeps the positions that a stage leaves out of its `saved`. Only a plan then
  // takes a partition away from a stage.
  carry_positions: Bool = false,
}

// The checkpoints of one run of a pipeline.
pub type Aligner {
  topology: Topology,
  timeout: Timeout,
  retention: Retention,
  // What each manifest of this run records.
  version: Version,
  last_begun: Checkpoint,
  // The positions that the stages needn't list again, or none if that setting is off.
  carry: Carry?,
  // The checkpoint that's under way.
  round: Round? = none,
  // Every event that has been reported, and every action that `report` has returned. Only the
  // claims use these, so they take no memory.
  history: ProofOnly<List<Event>> = proof_only([]),
  told: ProofOnly<List<Action>> = proof_only([]),
}
  // **One snapshot.** A stage is told to save a checkpoint at most once. A second snapshot would
  // take in records from behind the marker.
  claim every stage: Text {
    every checkpoint: Checkpoint { @told.count_of(:save(stage, checkpoint)) <= 1 }
  }
  claim every stage: Text {
    every checkpoint: Checkpoint {
      if @told.has(:save(stage, checkpoint)) { @is_past_alignment(stage, checkpoint) }
    }
  }
  // With no stages, no snapshot would ever bring the manifest.
  claim not @topology.senders.is_empty()
  // The round covers every stage, and counts no marker or snapshot that wasn't reported.
  claim if @round is some(round) {
    every input: Input {
      if @topology.is_live(input) and not round.awaits(input) {
        @history.has(:marker_arrived(input, round.checkpoint))
      }
    }
  }
  claim if @round is some(round) {
    every stage: Text { round.has_stage(stage) == @topology.has_stage(stage) }
  }
  claim if @round is some(round) {
    every stage, positions in round.saved {
      @history.has(:saved(stage, round.checkpoint, positions))
    }
  }
  // It never waits for an input that has ended.
  claim if @round is some(round) {
    every input: Input {
      if round.awaits(input) { @topology.is_live(input) }
    }
  }
  // No stage waits for a marker that it can't read, or can read past one before it saves.
  claim if @round is some(round) {
    every input: Input {
      if @topology.is_live(input) {
        round.is_paused(input) == (not round.awaits(input) and not round.is_aligned(input.stage))
      }
    }
  }
  // Each checkpoint is taken under the run's version.
  claim if @round is some(round) { round.version == @version }
  // The round has a higher number than any complete checkpoint.
  claim every checkpoint in @retention.kept() { checkpoint <= @last_begun }
  claim if @round is some(round) {
    round.checkpoint == @last_begun and not @retention.kept().has(round.checkpoint)
  }
  // Positions are carried for every stage, and take in each snapshot of the round.
  claim if @carry is some(carry) {
    every stage: Text {
      carry.has_stage(stage) == @topology.has_stage(stage) and carry.as_of(stage) <= @last_begun
    }
  }
  claim if @carry is some(carry) and @round is some(round) {
    every stage: Text {
      round.saved.has(stage) == (carry.as_of(stage) == round.checkpoint)
    }
  }
  claim if @carry is some(carry) and @round is some(round) {
    every stage, listed in round.saved { carry.has_recorded(stage, listed) }
  }

pub data Start {
  aligner: Aligner,
  // The manifest of the latest complete checkpoint, as it was stored. If there's none, the pipeline
  // starts from the beginning.
  resume_from: Manifest?,
  // For each stage, which snapshots of that checkpoint it loads, and the positions it goes on from.
  assignments: Map<Text, Assignment>,
  // A commit that the crash may have cut short, and deletions of what's no longer needed. Any
  // uncommitted output from after `resume_from` has to be dropped, since it will be made again.
  actions: List<Action>,
}

// Starts a run of a pipeline, either for the first time or after a crash. Any earlier run has to
// have stopped before its storage is listed, and its streams have to be emptied. Each write of a
// manifest has to have landed by then, or never be able to.
export fn start(stages: [Stage], settings: Settings, stored: Stored) -> Start
    fails BadPipeline | CannotResume {
  claim if succeeds {
    identical(result, start_with_plan(stages, settings, stored, none))
  }

  // **No plan.** It resumes exactly when the latest manifest has just these stages, and no other
  // contradicts it.
  claim if succeeds { stored.resumes_from(result.resume_from) }
  claim if succeeds and result.resume_from is some(manifest) {
    stored.is_usable_without_plan(manifest, result.aligner.topology)
      and are_as_stored(result.assignments, manifest)
  }

  claim if fails BadPipeline(fault) { fault.is_true_of(stages) }
  claim if fails CannotResume(_) {
    any manifest in stored.manifests {
      stored.resumes_from(manifest) and every topology: Topology {
        if topology.matches(stages) { not stored.is_usable_without_plan(manifest, topology) }
      }
    }
  }

  start_with_plan(stages, settings, stored, none)
}

// Starts a run as `start` does, but with a plan, the stages may differ from the latest
// checkpoint's.
export fn start_with_plan(stages: [Stage], settings: Settings, stored: Stored, plan: Plan?) -> Start
    fails BadPipeline | CannotResume {
  // The aligner has exactly these stages, and all their inputs are live.
  claim if succeeds { result.aligner.topology.matches(stages) }
  claim if succeeds {
    result.aligner.timeout == settings.timeout and result.aligner.retention.limit == settings.keep
  }

  // It fails only for a fault that the stages or the plan have, or a latest manifest that can't be
  // used.
  claim if fails BadPipeline(fault) { fault.is_true_of(stages) }
  claim if fails CannotResume(reason) and stored.manifests.is_empty() {
    is_version_fault(reason, plan, none)
  }

  claim if fails CannotResume(reason) and not stored.manifests.is_empty() {
    any manifest in stored.manifests {
      stored.resumes_from(manifest) and every topology: Topology {
        if topology.matches(stages) { stored.is_reason_to_refuse(reason, manifest, topology, plan) }
      }
    }
  }

  // No stage waits for a marker from one that doesn't exist.
  claim if succeeds {
    every input: Input {
      if result.aligner.topology.is_live(input) { result.aligner.topology.has_stage(input.from) }
    }
  }

  // **Restart.** It resumes from the stored manifest with the highest number, if there is one.
  claim if succeeds { stored.resumes_from(result.resume_from) }
  claim if succeeds and result.resume_from is some(manifest) {
    every reason: CannotResume {
      not stored.is_reason_to_refuse(reason, manifest, result.aligner.topology, plan)
    }
  }

  // **Assignments.** Each stage gets what the plan sends it, or nothing on a first run.
  claim if succeeds {
    every stage: Text {
      result.assignments.has(stage) == result.aligner.topology.has_stage(stage)
    }
  }

  claim if succeeds {
    match result.resume_from {
      some(manifest) =>
        follow_changes(result.assignments, manifest, applying(plan, manifest.version))
      none => every _, assignment in result.assignments { assignment == Assignment {} }
    }
  }

  // Wherever they're sent, no snapshot or position is lost, altered or given to two stages.
  claim if succeeds and result.resume_from is some(manifest) {
    lose_and_repeat_nothing(result.assignments, manifest, applying(plan, manifest.version))
  }

  // **Carrying.** With that setting on, each stage begins with the offsets that it's given.
  claim if succeeds {
    (result.aligner.carry is not none) == settings.carry_positions
  }

  claim if succeeds and result.aligner.carry is some(carry) {
    every stage, assignment in result.assignments {
      carry.as_of(stage) == result.aligner.last_begun and every partition: Text {
        carry.offset(stage, partition) == offset_in(assignment.positions, partition)
      }
    }
  }

  // **Versions.** A run's manifests get its plan's version, and the plan leaves those as they are.
  claim if succeeds {
    result.aligner.version == (plan?.version else result.resume_from?.version else 0)
  }

  claim if succeeds
      and result.resume_from is some(manifest)
      and manifest.version == result.aligner.version {
    are_as_stored(result.assignments, manifest)
  }

  // It accepts no plan whose changes would be ignored whatever storage held.
  claim if succeeds { not has_changes_at_zero(plan) }
  claim if succeeds and plan is some(given) {
    any version: Version { applying(plan, version) == given.changes }
  }

  // It goes on from that checkpoint, with no other under way.
  claim if succeeds {
    result.aligner.latest_complete() == result.resume_from?.checkpoint
  }

  claim if succeeds {
    result.aligner.round is none and result.aligner.history == [] and result.aligner.told == []
  }

  // It commits that checkpoint, and otherwise only deletes ones that can be spared.
  claim if succeeds and result.resume_from is some(manifest) {
    result.actions.has(:commit(manifest.checkpoint))
  }

  claim if succeeds {
    every action in result.actions {
      match action {
        :commit(checkpoint) => result.resume_from?.checkpoint == checkpoint
        :delete(checkpoint) => result.aligner.can_spare(checkpoint)
        else => false
      }
    }
  }

  // It keeps the latest complete checkpoints. The rest is deleted, and no number is used again.
  claim if succeeds {
    stored.are_latest(result.aligner.retention.kept(), settings.keep)
  }

  claim if succeeds {
    every checkpoint: Checkpoint {
      if stored.has(checkpoint) {
        checkpoint <= result.aligner.last_begun
          and (result.aligner.retention.kept().has(checkpoint)
            or result.actions.has(:delete(checkpoint)))
      }
    }
  }

  topology = Topology(stages)
  resume_from = stored.resume_point()
  check_version(plan, resume_from?.version)
  prove if plan is some(given) {
    applying(plan, given.version.saturating_sub(1)) == given.changes
  }

  assignments = match resume_from {
    some(manifest) => assign(manifest, topology, changes_due(plan, manifest.version))
    none => empty_assignments(topology)
  }

  retention = Retention(settings.keep, stored.complete())
  found = stored.all()
  prove stored.are_latest(retention.kept(), settings.keep)
  prove every checkpoint in retention.kept() { found.has(checkpoint) }

  var actions = List<Action>()
  if resume_from is some(manifest) { actions.push(:commit(manifest.checkpoint)) }
  for at, checkpoint in found {
    invariant if resume_from is some(manifest) { actions.has(:commit(manifest.checkpoint)) }
    invariant every earlier in found[..at] {
      retention.keeps(earlier) or actions.has(:delete(earlier))
    }

    if not retention.keeps(checkpoint) { actions.push(:delete(checkpoint)) }
  }

  last_begun = found.last() else 0
  version = plan?.version else resume_from?.version else 0
  carry: Carry? = if settings.carry_positions { Carry(assignments, last_begun) } else { none }
  aligner = Aligner { topology, timeout: settings.timeout, retention, version, last_begun, carry }
  Start { aligner, resume_from, assignments, actions }
}

export fn Aligner.latest_complete(self) -> Checkpoint? { @retention.latest() }

// Returns the time from which a `tick` would abandon the checkpoint that's under way. There's none
// once its manifest has been handed out, since a restart might find that and need its snapshots.
export fn Aligner.deadline(self) -> Duration? {
  // No input is paused without a deadline.
  claim every input: Input {
    if @is_paused(input) { result is not none }
  }

  // Nor does a checkpoint wait for a snapshot without one.
  claim result == if @is_storing(@last_begun) { none } else { @round?.deadline }

  if @round is some(round) and not round.is_fully_saved() { round.deadline } else { none }
}

// Takes in an event, and returns what the pipeline has to do. Each stage, and the storage, must get
// its actions in the order that they're returned, even across calls.
export fn Aligner.report(edit self, event: Event) -> List<Action> fails Refusal {
  // A panic would close the caller's handle, with its inputs still paused.
  claim never panics

  // **Refusals.** An event is refused for just these reasons, and then it changes nothing.
  spec refusal = (old self).reason_to_refuse(event)

  claim if fails reason { refusal == reason } else { refusal is none }
  claim if fails { identical(self, Aligner { ..old self, history: @history }) }

  // Nothing from outside the pipeline is accepted.
  claim if succeeds {
    match event {
      :saved(stage, _, _) | :save_failed(stage, _) => @topology.has_stage(stage)
      :marker_arrived(input, _) | :input_ended(input) => @topology.has_input(input)
      :begin(_) | :tick(_) | :manifest_stored(_) => true
    }
  }

  // **Alignment.** A stage saves only after the same marker has arrived on all its live inputs.
  claim if succeeds {
    every input: Input {
      every checkpoint: Checkpoint {
        if result.has(:save(input.stage, checkpoint)) and @topology.is_live(input) {
          @history.has(:marker_arrived(input, checkpoint))
        }
      }
    }
  }

  // **Progress.** A checkpoint awaits each live input, until its marker comes or it ends.
  claim if succeeds and @round is not none {
    every input: Input {
      @awaits(input)
        == (@topology.is_live(input)
          and event != :marker_arrived(input, @last_begun)
          and (event is :begin(_) or (old self).awaits(input)))
    }
  }

  // A stage is told to save as soon as it awaits nothing.
  claim if succeeds and @round is some(round) {
    every stage: Text {
      result.has(:save(stage, round.checkpoint))
        == (round.is_aligned(stage) and not (old self).is_past_alignment(stage, round.checkpoint))
    }
  }

  // Each snapshot is counted, and is never replaced or forgotten.
  claim if succeeds and @round is some(round) {
    every stage: Text {
      round.saved.get(stage)
        == ((old self).snapshot(stage, round.checkpoint)
          else reported_positions(event, stage, round.checkpoint))
    }
  }

  // The last one brings the manifest.
  claim if @is_storing(@last_begun) and not (old self).is_storing(@last_begun) {
    succeeds and result is [:store_manifest(_)]
  }

  // **Commit.** Output is committed only for a checkpoint that every stage has saved, and whose
  // manifest is stored. That checkpoint is then the latest complete one.
  claim if succeeds {
    every checkpoint: Checkpoint {
      if result.has(:commit(checkpoint)) {
        event == :manifest_stored(checkpoint)
          and @was_saved_everywhere(checkpoint)
          and @latest_complete() == checkpoint
      }
    }
  }

  // A manifest comes once. It has the run's version, and every stage with the positions it
  // reported.
  claim if succeeds {
    every action in result {
      if action is :store_manifest(manifest) {
        @is_faithful(manifest)
          and @is_storing(manifest.checkpoint)
          and not (old self).is_storing(manifest.checkpoint)
      }
    }
  }

  // It never leaves a restart with two places to resume one partition.
  claim if succeeds {
    every action in result {
      if action is :store_manifest(manifest) {
        every _, positions in manifest.positions { has_distinct_partitions(positions) }
      }
    }
  }

  // **Carrying.** A manifest has just the partitions that its stages have, at their latest offsets.
  claim if succeeds and @carry is some(carry) {
    every action in result {
      if action is :store_manifest(manifest) {
        every stage, positions in manifest.positions {
          every partition: Text {
            offset_in(positions, partition) == carry.offset(stage, partition)
          }
        }
      }
    }
  }

  // No event takes a partition away from a stage, so it's in every later manifest.
  claim if old @carry is some(before) and @carry is some(carry) {
    every stage: Text {
      every partition: Text {
        if before.offset(stage, partition) is not none {
          carry.offset(stage, partition) is not none
        }
      }
    }
  }

  // A stage's newest snapshot sets the offsets that it lists, whatever becomes of its checkpoint.
  // Nothing else changes one.
  claim if succeeds and old @carry is some(before) and @carry is some(carry) {
    every stage: Text {
      if event is :saved(who, checkpoint, listed)
          and who == stage
          and checkpoint > before.as_of(stage) {
        carry.as_of(stage) == checkpoint and every partition: Text {
          carry.offset(stage, partition) == before.offset_after(stage, listed, partition)
        }
      } else {
        carry.as_of(stage) == before.as_of(stage) and every partition: Text {
          carry.offset(stage, partition) == before.offset(stage, partition)
        }
      }
    }
  }

  // **Deletion.** A kept checkpoint is never deleted, nor one that may yet complete.
  claim if succeeds {
    every action in result {
      if action is :delete(checkpoint) { @can_spare(checkpoint) }
    }
  }

  claim every checkpoint: Checkpoint {
    if (old self).can_spare(checkpoint) { @can_spare(checkpoint) }
  }

  // Only a commit changes what's kept. It adds its checkpoint, and drops the oldest if it has to.
  spec kept_before = (old @retention).kept()

  claim if succeeds and event is :manifest_stored(checkpoint) and result.has(:commit(checkpoint)) {
    @retention.kept()
      == (if kept_before.size < @retention.limit { kept_before } else { kept_before[1..] })
        + [checkpoint]
  } else {
    @retention.kept() == kept_before
  }

  // A checkpoint that's no longer kept is deleted.
  claim if succeeds {
    every checkpoint in kept_before {
      @retention.kept().has(checkpoint) or result.has(:delete(checkpoint))
    }
  }

  // So is whatever a stage writes for it afterward.
  claim if succeeds
      and event is :saved(_, checkpoint, _) | :save_failed(_, checkpoint)
      and (old self).can_spare(checkpoint) {
    result == [:delete(checkpoint)]
  }

  // Once a manifest is handed out, its checkpoint waits until it's stored, and is then committed.
  // Nothing else changes which checkpoint is the latest complete one.
  claim if event is :manifest_stored(checkpoint) and (old self).is_storing(checkpoint) {
    succeeds
      and result.has(:commit(checkpoint))
      and @latest_complete() == checkpoint
      and @round is none
  } else {
    @latest_complete() == (old self).latest_complete() and every number: Checkpoint {
      if (old self).is_storing(number) { @is_storing(number) }
    }
  }

  // **Pauses.** An input counts as paused from its `pause` action until its `resume` action.
  claim if succeeds {
    every input: Input {
      @is_paused(input)
        == (result.has(:pause(input))
          or ((old self).is_paused(input) and not result.has(:resume(input))))
    }
  }

  // An awaited marker either pauses its input or has its stage save.
  claim if succeeds
      and event is :marker_arrived(input, checkpoint)
      and old @round is some(round)
      and round.checkpoint == checkpoint
      and round.awaits(input) {
    @is_paused(input) or result.has(:save(input.stage, checkpoint))
  }

  // An input resumes only after its stage is told to save, or the checkpoint is abandoned.
  claim if succeeds {
    every input: Input {
      if result.has(:resume(input)) { ends_alignment(result[0], input.stage) }
    }
  }

  // A stage that's told to save gets all its inputs back, and only a paused input is resumed.
  claim if succeeds {
    every input: Input {
      if result.has(:save(input.stage, @last_begun)) { not @is_paused(input) }
    }
  }

  claim if succeeds {
    every input: Input {
      if result.has(:resume(input)) { (old self).is_paused(input) and not @is_paused(input) }
    }
  }

  // **Abandonment.** Abandoning a checkpoint resumes every paused input.
  claim if succeeds and result.any(action => action is :abandoned(_, _)) {
    @round is none and every input: Input {
      if (old self).is_paused(input) { result.has(:resume(input)) }
    }
  }

  // A tick abandons a checkpoint exactly when its deadline has come.
  claim if event is :tick(now) {
    succeeds
      and result.any(action => action is :abandoned(_, _))
        == ((old self).deadline() is some(deadline) and now >= deadline)
  }

  // So does a failed save of the checkpoint that's under way, and nothing else does.
  claim if succeeds and event is not :tick(_) {
    result.any(action => action is :abandoned(_, _))
      == (event is :save_failed(_, checkpoint) and (old @round)?.checkpoint == checkpoint)
  }

  // No checkpoint ends silently. It's committed, or else it's abandoned and deleted.
  claim if succeeds and old @round is some(round) and @round is none {
    result.has(:commit(round.checkpoint))
      or (result.first() is some(:abandoned(checkpoint, _))
        and checkpoint == round.checkpoint
        and result.has(:delete(checkpoint)))
  }

  // **Beginning.** A checkpoint gets the next number and the full timeout, and neither changes.
  claim if succeeds and event is :begin(now) {
    @last_begun == old @last_begun + 1 and @deadline() == now + @timeout
  } else {
    @last_begun == old @last_begun
      and (@round is none or @round?.deadline == (old @round)?.deadline)
  }

  // An input is live until it's reported as ended. The stages, inputs and settings never change.
  claim every input: Input {
    @topology.is_live(input) == ((old @topology).is_live(input) and event != :input_ended(input))
  }

  claim every stage: Text {
    @topology.has_stage(stage) == (old @topology).has_stage(stage)
  }

  claim every input: Input {
    @topology.has_input(input) == (old @topology).has_input(input)
  }

  claim @retention.limit == old @retention.limit
    and @timeout == old @timeout
    and @version == old @version
    and (@carry is none) == (old @carry is none)
  claim @history == old @history + [event]
  claim if succeeds { @told == old @told + result }

  @history = proof_only(@history + [event])
  proof unfold Aligner.answer
  actions = @answer(event)
  @told = proof_only(@told + actions)
  actions
}

fn Aligner.answer(edit self, event: Event) -> List<Action> fails Refusal {
  proved require @history.has(event)
  claim if succeeds {
    every stage: Text {
      every checkpoint: Checkpoint {
        if result.has(:save(stage, checkpoint)) {
          result.count_of(:save(stage, checkpoint)) == 1
            and not (old self).is_past_alignment(stage, checkpoint)
            and @is_past_alignment(stage, checkpoint)
        }
      }
    }
  }

  // `report`'s claims about pauses are too slow to prove without this one.
  claim if succeeds {
    every input: Input {
      if result.has(:resume(input)) {
        (old self).is_paused(input)
          and not @is_paused(input)
          and ends_alignment(result[0], input.stage)
      }
    }
  }

  match event {
    :begin(now) => @begin(now)
    :tick(now) => @tick(now)
    :marker_arrived(input, checkpoint) => @marker_arrived(input, checkpoint)
    :input_ended(input) => @input_ended(input)
    :saved(stage, checkpoint, positions) => @saved(stage, checkpoint, positions)
    :save_failed(stage, checkpoint) => @save_failed(stage, checkpoint)
    :manifest_stored(checkpoint) => @manifest_stored(checkpoint)
  }
}

spec fn Aligner.reason_to_refuse(self, event: Event) -> Refusal? {
  match event {
    :begin(_) if @round is not none => :busy(@last_begun)
    :begin(_) if @last_begun == u64.max_value() => :out_of_numbers

    :saved(stage, _, _) | :save_failed(stage, _) if not @topology.has_stage(stage) =>
      :unknown_stage(stage)
    :marker_arrived(input, _) | :input_ended(input) if not @topology.has_input(input) =>
      :unknown_input(input)
    :marker_arrived(input, _) if not @topology.is_live(input) => :marker_after_end(input)
    :marker_arrived(_, number) | :saved(_, number, _) | :save_failed(_, number)
      if number == 0 or number > @last_begun => :not_begun(number)

    :marker_arrived(input, number) if @is_aligning(input.from, number) =>
      :not_told_to_save(input.from, number)
    :saved(stage, number, _) if @is_aligning(stage, number) => :not_told_to_save(stage, number)
    :saved(stage, number, positions)
      if @snapshot(stage, number) is some(first) and first != positions =>
        :already_saved(stage, number)
    :saved(stage, number, positions)
      if @round?.checkpoint == number
        and @snapshot(stage, number) is none
        and first_repeat(positions) is some(at) =>
          :repeated_partition(stage, positions[at].partition)
    :saved(stage, number, positions)
      if @round?.checkpoint == number
        and @snapshot(stage, number) is none
        and @carry?.first_unclear(stage, positions) is some(partition) =>
          :repeated_partition(stage, partition)
    :save_failed(stage, number) if @has_manifest(number) => :already_saved(stage, number)
    :manifest_stored(number) if not @has_manifest(number) => :no_manifest(number)
    else => none
  }
}

// Whether this checkpoint is under way, and the stage is still to be told to save it.
spec fn Aligner.is_aligning(self, stage: Str, checkpoint: Checkpoint) -> Bool {
  @round is some(round) and round.checkpoint == checkpoint and not round.is_aligned(stage)
}

spec fn reported_positions(event: Event, stage: Str, checkpoint: Checkpoint) -> List<Position>? {
  :saved(who, number, positions) = event else return none
  if who == stage and number == checkpoint { positions } else { none }
}

spec fn Aligner.is_past_alignment(self, stage: Str, checkpoint: Checkpoint) -> Bool {
  checkpoint <= @last_begun and not @is_aligning(stage, checkpoint)
}

// The positions that a stage has saved for this checkpoint, if it's under way.
spec fn Aligner.snapshot(self, stage: Str, checkpoint: Checkpoint) -> List<Position>? {
  if @round is some(round) and round.checkpoint == checkpoint {
    round.saved.get(stage)
  } else {
    none
  }
}

spec fn Aligner.has_manifest(self, checkpoint: Checkpoint) -> Bool {
  @is_storing(checkpoint) or @retention.kept().has(checkpoint)
}

spec fn Aligner.was_saved_everywhere(self, checkpoint: Checkpoint) -> Bool {
  every stage, _ in @topology.senders {
    any event in @history {
      event is :saved(who, number, _) and who == stage and number == checkpoint
    }
  }
}

spec fn Aligner.is_faithful(self, manifest: Manifest) -> Bool {
  manifest.version == @version
    and every stage: Text { manifest.positions.has(stage) == @topology.has_stage(stage) }
    and every stage, positions in manifest.positions {
      @snapshot(stage, manifest.checkpoint) is some(listed)
        and @history.has(:saved(stage, manifest.checkpoint, listed))
        and if @carry is none {
          positions == listed
        } else {
          positions.first_items(listed.size) == listed
        }
    }
}

// Whether a checkpoint is over, and is neither kept nor the one that a restart would use.
spec fn Aligner.can_spare(self, checkpoint: Checkpoint) -> Bool {
  checkpoint <= @last_begun
    and @round?.checkpoint != checkpoint
    and not @retention.kept().has(checkpoint)
    and @latest_complete() != checkpoint
}

spec fn Aligner.awaits(self, input: Input) -> Bool { @round is some(round) and round.awaits(input) }

spec fn Aligner.is_paused(self, input: Input) -> Bool {
  @round is some(round) and round.is_paused(input)
}

spec fn ends_alignment(action: Action, stage: Str) -> Bool {
  action is :abandoned(_, _) or (action is :save(saver, _) and saver == stage)
}

fn Aligner.begin(edit self, now: Duration) -> List<Action> fails Refusal {
  if @round is some(running) { fail :busy(running.checkpoint) }
  @last_begun = @last_begun.checked_add(1) else fail :out_of_numbers

  round = Round(@last_begun, @version, now + @timeout, @topology)
  actions = round.first_saves()
  @round = round
  actions
}

fn Aligner.tick(edit self, now: Duration) -> List<Action> {
  round = @round else return []
  if round.is_fully_saved() or now < round.deadline { return [] }

  actions = round.abandonment(:timed_out(round.unsaved.keys().sorted()))
  @round = none
  actions
}

fn Aligner.marker_arrived(edit self, input: Input, checkpoint: Checkpoint) -> List<Action>
    fails Refusal {
  proved require @history.has(:marker_arrived(input, checkpoint))

  if @topology.ended.has(input) { fail :marker_after_end(input) }
  if not @topology.is_live(input) { fail :unknown_input(input) }
  @check_begun(checkpoint)

  if edit @round is some(round) and round.checkpoint == checkpoint {
    return round.add_marker(input)
  }

  []
}

fn Aligner.input_ended(edit self, input: Input) -> List<Action> fails Refusal {
  if @topology.ended.has(input) { return [] }
  if not @topology.is_live(input) { fail :unknown_input(input) }

  @topology.end(input)
  if edit @round is some(round) { round.excuse(input) } else { [] }
}

fn Aligner.saved(
  edit self,
  stage: Str,
  checkpoint: Checkpoint,
  positions: [Position],
) -> List<Action> fails Refusal {
  proved require @history.has(:saved(stage, checkpoint, positions))

  if not @topology.has_stage(stage) { fail :unknown_stage(stage) }
  @check_begun(checkpoint)

  actions: List<Action> = if edit @round is some(round) and round.checkpoint == checkpoint {
    round.add_snapshot(stage, positions, @carry)
  } else {
    // A slow snapshot can land after the rest of its checkpoint was deleted.
    if @retention.keeps(checkpoint) { [] } else { [:delete(checkpoint)] }
  }

  if edit @carry is some(carry) { carry.record(stage, checkpoint, positions) }
  actions
}

fn Aligner.save_failed(edit self, stage: Str, checkpoint: Checkpoint) -> List<Action>
    fails Refusal {
  if not @topology.has_stage(stage) { fail :unknown_stage(stage) }
  @check_begun(checkpoint)
  if @is_storing(checkpoint) or @retention.keeps(checkpoint) {
    fail :already_saved(stage, checkpoint)
  }

  if @round is some(round) and round.checkpoint == checkpoint {
    actions = round.abandonment(:save_failed(stage))
    @round = none
    return actions
  }

  [:delete(checkpoint)]  // The stage may have left part of a snapshot.
}

// Output waits for the manifest, since without it a restart would produce that output again.
fn Aligner.manifest_stored(edit self, checkpoint: Checkpoint) -> List<Action> fails Refusal {
  if @retention.keeps(checkpoint) { return [] }
  if not @is_storing(checkpoint) { fail :no_manifest(checkpoint) }

  if edit @carry is some(carry) and @round is some(round) { carry.reorder(round.saved) }
  @round = none
  [:commit(checkpoint)] + @retention.add(checkpoint)
}

fn Aligner.is_storing(self, checkpoint: Checkpoint) -> Bool {
  @round is some(round) and round.checkpoint == checkpoint and round.is_fully_saved()
}

fn Aligner.check_begun(self, checkpoint: Checkpoint) fails Refusal {
  if not 1 <= checkpoint <= @last_begun { fail :not_begun(checkpoint) }
}
