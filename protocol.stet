// What a pipeline reports to the aligner, and what it's told to do in return.

import ./topology { Input }

// The number of a checkpoint, which its markers carry.
pub type Checkpoint = u64

pub type Event =
  // The pipeline wants a new checkpoint.
  | begin
  // A stage has read a marker. It must get the answer before it reads that input again.
  | marker_arrived(input: Input, checkpoint: Checkpoint)

pub type Action =
  // Stop reading this input. What follows its marker belongs to the next checkpoint.
  | pause(Input)
  // Read this input again.
  | resume(Input)
  // Before the stage handles another record, capture its state and send the marker to its outputs.
  | save(stage: Text, checkpoint: Checkpoint)

// Why an event was refused. A refused event changes nothing.
pub type Refusal =
  // This checkpoint is still under way, so another can't begin.
  | busy(Checkpoint)
  | out_of_numbers
  | unknown_input(Input)
  | not_begun(Checkpoint)
  // This stage acted on a checkpoint before it was told to save.
  | not_told_to_save(stage: Text, checkpoint: Checkpoint)

pub Refusal is Shown {
  fn text(self) -> Text {
    match self {
      :busy(checkpoint) => "checkpoint {checkpoint} is still under way"
      :out_of_numbers => "the last checkpoint number has been used"
      :unknown_input(input) => "{input} isn't in the pipeline"
      :not_begun(checkpoint) => "checkpoint {checkpoint} hasn't begun"
      :not_told_to_save(stage, checkpoint) => "{stage} wasn't told to save checkpoint {checkpoint}"
    }
  }
}
