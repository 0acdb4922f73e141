// Tells the stages of a pipeline when to pause inputs, save state and release output, so that a
// restart has one consistent place to resume. The pipeline reports each `Event`, and carries out
// the `Action`s that come back. It keeps the records, the threads, the storage and the clock.

import ./manifest { Position }
import ./protocol { Action, Checkpoint, Event, Refusal }
import ./retention { KeepCount, Retention }
import ./round { Round }
import ./topology { BadPipeline, Input, Stage, Topology }

pub data Settings {
  // How many complete checkpoints stay in storage. A restart only ever uses the latest.
  keep: KeepCount = 1,
}

// The checkpoints of one run of a pipeline.
pub type Aligner {
  topology: Topology,
  retention: Retention,
  last_begun: Checkpoint = 0,
  // The checkpoint that's under way.
  round: Round? = none,
}

export fn Aligner.new(stages: [Stage], settings: Settings) -> Aligner fails BadPipeline {
  Aligner { topology: Topology(stages), retention: Retention(settings.keep) }
}

export fn Aligner.latest_complete(self) -> Checkpoint? { @retention.kept.last() }

// Takes in an event, and returns what the pipeline has to do. Each stage must get its actions in
// the order that they're returned, even across calls.
export fn Aligner.report(edit self, event: Event) -> List<Action> fails Refusal {
  match event {
    :begin => @begin()
    :marker_arrived(input, checkpoint) => @marker_arrived(input, checkpoint)
    :saved(stage, checkpoint, positions) => @saved(stage, checkpoint, positions)
    :manifest_stored(checkpoint) => @manifest_stored(checkpoint)
  }
}

fn Aligner.begin(edit self) -> List<Action> fails Refusal {
  if @round is some(running) { fail :busy(running.checkpoint) }
  @last_begun = @last_begun.checked_add(1) else fail :out_of_numbers

  round = Round(@last_begun, @topology)
  actions = round.first_saves()
  @round = round
  actions
}

fn Aligner.marker_arrived(edit self, input: Input, checkpoint: Checkpoint) -> List<Action>
    fails Refusal {
  if not @topology.is_live(input) { fail :unknown_input(input) }
  @check_begun(checkpoint)

  if edit @round is some(round) and round.checkpoint == checkpoint {
    return round.add_marker(input)
  }

  []
}

fn Aligner.saved(
  edit self,
  stage: Str,
  checkpoint: Checkpoint,
  positions: [Position],
) -> List<Action> fails Refusal {
  if not @topology.has_stage(stage) { fail :unknown_stage(stage) }
  @check_begun(checkpoint)

  if edit @round is some(round) and round.checkpoint == checkpoint {
    return round.add_snapshot(stage, positions)
  }

  []
}

// Output waits for the manifest, since without it a restart would produce that output again.
fn Aligner.manifest_stored(edit self, checkpoint: Checkpoint) -> List<Action> fails Refusal {
  if @retention.kept.has(checkpoint) { return [] }
  if not @is_storing(checkpoint) { fail :no_manifest(checkpoint) }

  @round = none
  [:commit(checkpoint)] + @retention.add(checkpoint)
}

fn Aligner.is_storing(self, checkpoint: Checkpoint) -> Bool {
  @round is some(round) and round.checkpoint == checkpoint and round.is_fully_saved()
}

fn Aligner.check_begun(self, checkpoint: Checkpoint) fails Refusal {
  if not 1 <= checkpoint <= @last_begun { fail :not_begun(checkpoint) }
}
