// What the aligner promises about each event, and the terms that those claims use. The code that
// answers an event is in handlers.stet.

part of aligner

// Takes in an event, and returns what the pipeline has to do. Each stage, and the storage, must get
// its actions in the order that they're returned, even across calls.
export fn Aligner.report(edit self, event: Event) -> List<Action> fails Refusal {
  // A panic would close the caller's handle, with its inputs still paused.
  claim never panics

  // **Refusals.** An event is refused for just these reasons, and then it changes nothing.
  spec refusal = (old self).reason_to_refuse(event)

  claim if fails reason { refusal == reason } else { refusal is none }
  claim if fails { identical(self, Aligner { ..old self, history: @history }) }

  // Nothing from outside the pipeline is accepted.
  claim if succeeds {
    match event {
      :saved(stage, _, _) | :save_failed(stage, _) => @topology.has_stage(stage)
      :marker_arrived(input, _) | :input_ended(input) => @topology.has_input(input)
      :begin(_) | :tick(_) | :manifest_stored(_) => true
    }
  }

  // **Alignment.** A stage saves only after the same marker has arrived on all its live inputs.
  claim if succeeds {
    every input: Input {
      every checkpoint: Checkpoint {
        if result.has(:save(input.stage, checkpoint)) and @topology.is_live(input) {
          @history.has(:marker_arrived(input, checkpoint))
        }
      }
    }
  }

  // **Progress.** A checkpoint awaits each live input, until its marker comes or it ends.
  claim if succeeds and @round is not none {
    every input: Input {
      @awaits(input)
        == (@topology.is_live(input)
          and event != :marker_arrived(input, @last_begun)
          and (event is :begin(_) or (old self).awaits(input)))
    }
  }

  // A stage is told to save as soon as it awaits nothing.
  claim if succeeds and @round is some(round) {
    every stage: Text {
      result.has(:save(stage, round.checkpoint))
        == (round.is_aligned(stage) and not (old self).is_past_alignment(stage, round.checkpoint))
    }
  }

  // Each snapshot is counted, and is never replaced or forgotten.
  claim if succeeds and @round is some(round) {
    every stage: Text {
      round.saved.get(stage)
        == ((old self).listed_positions(stage, round.checkpoint)
          else reported_positions(event, stage, round.checkpoint))
    }
  }

  // **Manifests.** The last snapshot brings the manifest.
  claim if @is_storing(@last_begun) and not (old self).is_storing(@last_begun) {
    succeeds and result is [:store_manifest(_)]
  }

  // A manifest comes once. It has the run's version, and every stage with the positions that it
  // listed. Carried positions may follow those, but only with `carry_positions`.
  claim if succeeds {
    every action in result {
      if action is :store_manifest(manifest) {
        @is_faithful(manifest)
          and @is_storing(manifest.checkpoint)
          and not (old self).is_storing(manifest.checkpoint)
      }
    }
  }

  // It never leaves a restart with two places to resume one partition.
  claim if succeeds {
    every action in result {
      if action is :store_manifest(manifest) {
        every _, positions in manifest.positions { has_distinct_partitions(positions) }
      }
    }
  }

  // **Carrying.** A manifest has just the partitions that its stages have, at their latest offsets.
  claim if succeeds and @carry is some(carry) {
    every action in result {
      if action is :store_manifest(manifest) {
        every stage, positions in manifest.positions {
          every partition: Text {
            offset_in(positions, partition) == carry.offset(stage, partition)
          }
        }
      }
    }
  }

  // No event takes a partition away from a stage, so it's in every later manifest.
  claim if old @carry is some(before) and @carry is some(carry) {
    every stage: Text {
      every partition: Text {
        if before.offset(stage, partition) is not none {
          carry.offset(stage, partition) is not none
        }
      }
    }
  }

  // A stage's newest snapshot sets the offsets that it lists, whatever becomes of its checkpoint.
  // Nothing else changes one.
  claim if succeeds and old @carry is some(before) and @carry is some(carry) {
    every stage: Text {
      if event is :saved(who, checkpoint, listed)
          and who == stage
          and checkpoint > before.as_of(stage) {
        carry.as_of(stage) == checkpoint and every partition: Text {
          carry.offset(stage, partition) == before.offset_after(stage, listed, partition)
        }
      } else {
        carry.as_of(stage) == before.as_of(stage) and every partition: Text {
          carry.offset(stage, partition) == before.offset(stage, partition)
        }
      }
    }
  }

  // **Commit.** Output is committed only for a checkpoint that every stage has saved, and whose
  // manifest is stored. That checkpoint is then the latest complete one.
  claim if succeeds {
    every checkpoint: Checkpoint {
      if result.has(:commit(checkpoint)) {
        event == :manifest_stored(checkpoint)
          and @was_saved_everywhere(checkpoint)
          and @latest_complete() == checkpoint
      }
    }
  }

  // Once a manifest is handed out, its checkpoint waits until it's stored, and is then committed.
  // Nothing else changes which checkpoint is the latest complete one.
  claim if event is :manifest_stored(checkpoint) and (old self).is_storing(checkpoint) {
    succeeds
      and result.has(:commit(checkpoint))
      and @latest_complete() == checkpoint
      and @round is none
  } else {
    @latest_complete() == (old self).latest_complete() and every number: Checkpoint {
      if (old self).is_storing(number) { @is_storing(number) }
    }
  }

  // Only a commit changes what's kept. It adds its checkpoint, and drops the oldest if it has to.
  spec kept_before = (old @retention).kept()

  claim if succeeds and event is :manifest_stored(checkpoint) and result.has(:commit(checkpoint)) {
    @retention.kept()
      == (if kept_before.size < @retention.limit { kept_before } else { kept_before[1..] })
        + [checkpoint]
  } else {
    @retention.kept() == kept_before
  }

  // **Deletion.** A kept checkpoint is never deleted, nor one that may yet complete.
  claim if succeeds {
    every action in result {
      if action is :delete(checkpoint) { @can_spare(checkpoint) }
    }
  }

  claim every checkpoint: Checkpoint {
    if (old self).can_spare(checkpoint) { @can_spare(checkpoint) }
  }

  // A checkpoint that's no longer kept is deleted.
  claim if succeeds {
    every checkpoint in kept_before {
      @retention.kept().has(checkpoint) or result.has(:delete(checkpoint))
    }
  }

  // So is whatever a stage writes for it afterward.
  claim if succeeds
      and event is :saved(_, checkpoint, _) | :save_failed(_, checkpoint)
      and (old self).can_spare(checkpoint) {
    result == [:delete(checkpoint)]
  }

  // **Pauses.** An input counts as paused from its `pause` action until its `resume` action.
  claim if succeeds {
    every input: Input {
      @is_paused(input)
        == (result.has(:pause(input))
          or ((old self).is_paused(input) and not result.has(:resume(input))))
    }
  }

  // An awaited marker either pauses its input or has its stage save.
  claim if succeeds
      and event is :marker_arrived(input, checkpoint)
      and old @round is some(round)
      and round.checkpoint == checkpoint
      and round.awaits(input) {
    @is_paused(input) or result.has(:save(input.stage, checkpoint))
  }

  // An input resumes only after its stage is told to save, or the checkpoint is abandoned.
  claim if succeeds {
    every input: Input {
      if result.has(:resume(input)) { ends_alignment(result[0], input.stage) }
    }
  }

  // A stage that's told to save gets all its inputs back, and only a paused input is resumed.
  claim if succeeds {
    every input: Input {
      if result.has(:save(input.stage, @last_begun)) { not @is_paused(input) }
    }
  }

  claim if succeeds {
    every input: Input {
      if result.has(:resume(input)) { (old self).is_paused(input) and not @is_paused(input) }
    }
  }

  // **Abandonment.** Abandoning a checkpoint resumes every paused input.
  claim if succeeds and result.any(action => action is :abandoned(_, _)) {
    @round is none and every input: Input {
      if (old self).is_paused(input) { result.has(:resume(input)) }
    }
  }

  // A tick abandons a checkpoint exactly when its deadline has come.
  claim if event is :tick(now) {
    succeeds
      and result.any(action => action is :abandoned(_, _))
        == ((old self).deadline() is some(deadline) and now >= deadline)
  }

  // So does a failed save of the checkpoint that's under way, and nothing else does.
  claim if succeeds and event is not :tick(_) {
    result.any(action => action is :abandoned(_, _))
      == (event is :save_failed(_, checkpoint) and (old @round)?.checkpoint == checkpoint)
  }

  // No checkpoint ends silently. It's committed, or else it's abandoned and deleted.
  claim if succeeds and old @round is some(round) and @round is none {
    result.has(:commit(round.checkpoint))
      or (result.first() is some(:abandoned(checkpoint, _))
        and checkpoint == round.checkpoint
        and result.has(:delete(checkpoint)))
  }

  // **Beginning.** A checkpoint gets the next number and the full timeout, and neither changes.
  claim if succeeds and event is :begin(now) {
    @last_begun == old @last_begun + 1 and @deadline() == now + @timeout
  } else {
    @last_begun == old @last_begun
      and (@round is none or @round?.deadline == (old @round)?.deadline)
  }

  // **Live inputs.** An input is live until it's reported as ended.
  claim every input: Input {
    @topology.is_live(input) == ((old @topology).is_live(input) and event != :input_ended(input))
  }

  // **Settings.** The stages, their inputs, the settings and the version never change.
  claim every stage: Text {
    @topology.has_stage(stage) == (old @topology).has_stage(stage)
  }

  claim every input: Input {
    @topology.has_input(input) == (old @topology).has_input(input)
  }

  claim @retention.limit == old @retention.limit
    and @timeout == old @timeout
    and @version == old @version
    and (@carry is none) == (old @carry is none)

  // **History.** The records that the other claims read have each event and each action, in order.
  claim @history == old @history + [event]
  claim if succeeds { @told == old @told + result }

  @history = proof_only(@history + [event])
  proof unfold Aligner.answer
  actions = @answer(event)
  @told = proof_only(@told + actions)
  actions
}

spec fn Aligner.reason_to_refuse(self, event: Event) -> Refusal? {
  match event {
    :begin(_) if @round is not none => :busy(@last_begun)
    :begin(_) if @last_begun == u64.max_value() => :out_of_numbers

    :saved(stage, _, _) | :save_failed(stage, _) if not @topology.has_stage(stage) =>
      :unknown_stage(stage)
    :marker_arrived(input, _) | :input_ended(input) if not @topology.has_input(input) =>
      :unknown_input(input)
    :marker_arrived(input, _) if not @topology.is_live(input) => :marker_after_end(input)
    :marker_arrived(_, number) | :saved(_, number, _) | :save_failed(_, number)
      if number == 0 or number > @last_begun => :not_begun(number)

    :marker_arrived(input, number) if @is_aligning(input.from, number) =>
      :not_told_to_save(input.from, number)
    :saved(stage, number, _) if @is_aligning(stage, number) => :not_told_to_save(stage, number)
    :saved(stage, number, positions)
      if @listed_positions(stage, number) is some(first) and first != positions =>
        :already_saved(stage, number)
    :saved(stage, number, positions)
      if @round?.checkpoint == number
        and @listed_positions(stage, number) is none
        and first_repeat(positions) is some(at) =>
          :repeated_partition(stage, positions[at].partition)
    :saved(stage, number, positions)
      if @round?.checkpoint == number
        and @listed_positions(stage, number) is none
        and @carry?.first_unclear(stage, positions) is some(partition) =>
          :repeated_partition(stage, partition)
    :save_failed(stage, number) if @has_manifest(number) => :already_saved(stage, number)
    :manifest_stored(number) if not @has_manifest(number) => :no_manifest(number)
    else => none
  }
}

// Whether this checkpoint is under way, and the stage is still to be told to save it.
spec fn Aligner.is_aligning(self, stage: Str, checkpoint: Checkpoint) -> Bool {
  @round is some(round) and round.checkpoint == checkpoint and not round.is_aligned(stage)
}

spec fn reported_positions(event: Event, stage: Str, checkpoint: Checkpoint) -> List<Position>? {
  :saved(who, number, positions) = event else return none
  if who == stage and number == checkpoint { positions } else { none }
}

spec fn Aligner.is_past_alignment(self, stage: Str, checkpoint: Checkpoint) -> Bool {
  checkpoint <= @last_begun and not @is_aligning(stage, checkpoint)
}

// The positions that a stage listed when it saved this checkpoint, if that's under way.
spec fn Aligner.listed_positions(self, stage: Str, checkpoint: Checkpoint) -> List<Position>? {
  if @round is some(round) and round.checkpoint == checkpoint {
    round.saved.get(stage)
  } else {
    none
  }
}

spec fn Aligner.has_manifest(self, checkpoint: Checkpoint) -> Bool {
  @is_storing(checkpoint) or @retention.kept().has(checkpoint)
}

spec fn Aligner.was_saved_everywhere(self, checkpoint: Checkpoint) -> Bool {
  every stage, _ in @topology.senders {
    any event in @history {
      event is :saved(who, number, _) and who == stage and number == checkpoint
    }
  }
}

spec fn Aligner.is_faithful(self, manifest: Manifest) -> Bool {
  manifest.version == @version
    and every stage: Text { manifest.positions.has(stage) == @topology.has_stage(stage) }
    and every stage, positions in manifest.positions {
      @listed_positions(stage, manifest.checkpoint) is some(listed)
        and @history.has(:saved(stage, manifest.checkpoint, listed))
        and if @carry is none {
          positions == listed
        } else {
          positions.first_items(listed.size) == listed
        }
    }
}

// Whether a checkpoint is over, and is neither kept nor the one that a restart would use.
spec fn Aligner.can_spare(self, checkpoint: Checkpoint) -> Bool {
  checkpoint <= @last_begun
    and @round?.checkpoint != checkpoint
    and not @retention.kept().has(checkpoint)
    and @latest_complete() != checkpoint
}

spec fn Aligner.awaits(self, input: Input) -> Bool { @round is some(round) and round.awaits(input) }

spec fn Aligner.is_paused(self, input: Input) -> Bool {
  @round is some(round) and round.is_paused(input)
}

spec fn ends_alignment(action: Action, stage: Str) -> Bool {
  action is :abandoned(_, _) or (action is :save(saver, _) and saver == stage)
}
