// Works out the answer to each event. The claims that a pipeline relies on are in report.stet.

part of aligner

fn Aligner.answer(edit self, event: Event) -> List<Action> fails Refusal {
  proved require @history.has(event)
  claim if succeeds {
    every stage: Text {
      every checkpoint: Checkpoint {
        if result.has(:save(stage, checkpoint)) {
          result.count_of(:save(stage, checkpoint)) == 1
            and not (old self).is_past_alignment(stage, checkpoint)
            and @is_past_alignment(stage, checkpoint)
        }
      }
    }
  }

  // `report`'s claims about pauses are too slow to prove without this one.
  claim if succeeds {
    every input: Input {
      if result.has(:resume(input)) {
        (old self).is_paused(input)
          and not @is_paused(input)
          and ends_alignment(result[0], input.stage)
      }
    }
  }

  match event {
    :begin(now) => @begin(now)
    :tick(now) => @tick(now)
    :marker_arrived(input, checkpoint) => @marker_arrived(input, checkpoint)
    :input_ended(input) => @input_ended(input)
    :saved(stage, checkpoint, positions) => @saved(stage, checkpoint, positions)
    :save_failed(stage, checkpoint) => @save_failed(stage, checkpoint)
    :manifest_stored(checkpoint) => @manifest_stored(checkpoint)
  }
}

fn Aligner.begin(edit self, now: Duration) -> List<Action> fails Refusal {
  if @round is some(running) { fail :busy(running.checkpoint) }
  @last_begun = @last_begun.checked_add(1) else fail :out_of_numbers

  round = Round(@last_begun, @version, now + @timeout, @topology)
  actions = round.first_saves()
  @round = round
  actions
}

fn Aligner.tick(edit self, now: Duration) -> List<Action> {
  round = @round else return []
  if round.is_fully_saved() or now < round.deadline { return [] }

  actions = round.abandonment(:timed_out(round.unsaved.keys().sorted()))
  @round = none
  actions
}

fn Aligner.marker_arrived(edit self, input: Input, checkpoint: Checkpoint) -> List<Action>
    fails Refusal {
  proved require @history.has(:marker_arrived(input, checkpoint))

  if @topology.ended.has(input) { fail :marker_after_end(input) }
  if not @topology.is_live(input) { fail :unknown_input(input) }
  @check_begun(checkpoint)

  if edit @round is some(round) and round.checkpoint == checkpoint {
    return round.add_marker(input)
  }

  []
}

fn Aligner.input_ended(edit self, input: Input) -> List<Action> fails Refusal {
  if @topology.ended.has(input) { return [] }
  if not @topology.is_live(input) { fail :unknown_input(input) }

  @topology.end(input)
  if edit @round is some(round) { round.excuse(input) } else { [] }
}

fn Aligner.saved(
  edit self,
  stage: Str,
  checkpoint: Checkpoint,
  positions: [Position],
) -> List<Action> fails Refusal {
  proved require @history.has(:saved(stage, checkpoint, positions))

  if not @topology.has_stage(stage) { fail :unknown_stage(stage) }
  @check_begun(checkpoint)

  actions: List<Action> = if edit @round is some(round) and round.checkpoint == checkpoint {
    round.add_snapshot(stage, positions, @carry)
  } else {
    // A slow snapshot can land after the rest of its checkpoint was deleted.
    if @retention.keeps(checkpoint) { [] } else { [:delete(checkpoint)] }
  }

  if edit @carry is some(carry) { carry.record(stage, checkpoint, positions) }
  actions
}

fn Aligner.save_failed(edit self, stage: Str, checkpoint: Checkpoint) -> List<Action>
    fails Refusal {
  if not @topology.has_stage(stage) { fail :unknown_stage(stage) }
  @check_begun(checkpoint)
  if @is_storing(checkpoint) or @retention.keeps(checkpoint) {
    fail :already_saved(stage, checkpoint)
  }

  if @round is some(round) and round.checkpoint == checkpoint {
    actions = round.abandonment(:save_failed(stage))
    @round = none
    return actions
  }

  [:delete(checkpoint)]  // The stage may have left part of a snapshot.
}

// Output waits for the manifest, since without it a restart would produce that output again.
fn Aligner.manifest_stored(edit self, checkpoint: Checkpoint) -> List<Action> fails Refusal {
  if @retention.keeps(checkpoint) { return [] }
  if not @is_storing(checkpoint) { fail :no_manifest(checkpoint) }

  if edit @carry is some(carry) and @round is some(round) { carry.reorder(round.saved) }
  @round = none
  [:commit(checkpoint)] + @retention.add(checkpoint)
}

fn Aligner.is_storing(self, checkpoint: Checkpoint) -> Bool {
  @round is some(round) and round.checkpoint == checkpoint and round.is_fully_saved()
}

fn Aligner.check_begun(self, checkpoint: Checkpoint) fails Refusal {
  if not 1 <= checkpoint <= @last_begun { fail :not_begun(checkpoint) }
}
