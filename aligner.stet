// Tells the stages of a pipeline when to pause inputs, save state and release output, so that a
// restart has one consistent place to resume. The pipeline reports each `Event`, and carries out
// the `Action`s that come back. It keeps the records, the threads, the storage and the clock.

import ./protocol { Action, Checkpoint, Event, Refusal }
import ./round { Round }
import ./topology { BadPipeline, Input, Stage, Topology }

type Phase = idle | running(Round)

// The checkpoints of one run of a pipeline.
pub type Aligner {
  topology: Topology,
  // The highest checkpoint number so far, which is that of any checkpoint that's under way.
  last_begun: Checkpoint = 0,
  phase: Phase = :idle,
}

export fn Aligner.new(stages: [Stage]) -> Aligner fails BadPipeline {
  Aligner { topology: Topology(stages) }
}

// Takes in an event, and returns what the pipeline has to do. Each stage must get its actions in
// the order that they're returned, even across calls.
export fn Aligner.report(edit self, event: Event) -> List<Action> fails Refusal {
  match event {
    :begin => @begin()
    :marker_arrived(input, checkpoint) => @marker_arrived(input, checkpoint)
  }
}

fn Aligner.begin(edit self) -> List<Action> fails Refusal {
  if @phase is not :idle { fail :busy(@last_begun) }
  @last_begun = @last_begun.checked_add(1) else fail :out_of_numbers

  round = Round(@last_begun, @topology)
  actions = round.first_saves()
  @phase = :running(round)
  actions
}

fn Aligner.marker_arrived(edit self, input: Input, checkpoint: Checkpoint) -> List<Action>
    fails Refusal {
  if not @topology.is_live(input) { fail :unknown_input(input) }
  @check_begun(checkpoint)

  if edit @phase is :running(round) and round.checkpoint == checkpoint {
    // A stage that passes a marker on early would put it ahead of records that its snapshot covers.
    if not round.is_aligned(input.from) { fail :not_told_to_save(input.from, checkpoint) }
    return round.add_marker(input)
  }

  []
}

fn Aligner.check_begun(self, checkpoint: Checkpoint) fails Refusal {
  if not 1 <= checkpoint <= @last_begun { fail :not_begun(checkpoint) }
}
