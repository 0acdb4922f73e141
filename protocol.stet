// What a pipeline reports to the aligner, and what it's told to do in return.

import ./manifest { Manifest, Position }
import ./topology { Input }

// The number of a checkpoint, which its markers carry.
pub type Checkpoint = u64

pub type Event =
  // The pipeline wants a new checkpoint. `now` is the time since any fixed instant.
  | begin(now: Duration)
  // Time has passed. This is the only event that abandons a slow checkpoint.
  | tick(now: Duration)
  // A stage has read a marker. It must get the answer before it reads that input again.
  | marker_arrived(input: Input, checkpoint: Checkpoint)
  // A stage has handled the last record of an input, and no marker will come on it again.
  | input_ended(Input)
  // A stage's snapshot is durable, with all the output that the stage hadn't yet committed. A
  // source gives the positions at which it sent the marker. With `carry_positions`, it may leave
  // out those that haven't changed since it last listed them, or since the start gave them.
  // Decide what to leave out as you report, and not as you capture the state, since an offset
  // counts as listed only once its `saved` is accepted. An earlier snapshot may have failed, or
  // may still be being written.
  | saved(stage: Text, checkpoint: Checkpoint, positions: List<Position>)
  // A stage couldn't save, or knows that it won't be able to.
  | save_failed(stage: Text, checkpoint: Checkpoint)
  // The manifest is durable, which makes its checkpoint complete.
  | manifest_stored(Checkpoint)

pub type Action =
  // Stop reading this input. What follows its marker belongs to the next checkpoint.
  | pause(Input)
  // Read this input again.
  | resume(Input)
  // Before the stage handles another record, capture its state and send the marker to each
  // output that it hasn't ended. A stage that has finished its work still has to save.
  | save(stage: Text, checkpoint: Checkpoint)
  // Store this atomically where a restart will find it, and keep trying until that works. A write
  // that timed out may still land, so the pipeline may restart only once every write of a manifest
  // has landed or never can. Otherwise the restart deletes this checkpoint's snapshots, and when
  // the write lands, the next one resumes from it without them, and may delete the last usable
  // checkpoint. Recording the checkpoints' numbers is no substitute.
  | store_manifest(Manifest)
  // Release all output that came before this checkpoint's marker and hasn't been released yet.
  | commit(Checkpoint)
  // This checkpoint will never complete. Keep holding its output, which a later commit releases.
  | abandoned(checkpoint: Checkpoint, reason: Reason)
  // Remove whatever is stored for this checkpoint: first any manifest, and then its snapshots.
  | delete(Checkpoint)

// Why a checkpoint was abandoned.
pub type Reason = timed_out(unsaved_stages: List<Text>) | save_failed(stage: Text)

// Why an event was refused. A refused event changes nothing.
pub type Refusal =
  // This checkpoint is still under way, so another can't begin.
  | busy(Checkpoint)
  | out_of_numbers
  | unknown_stage(Text)
  | unknown_input(Input)
  | marker_after_end(Input)
  | not_begun(Checkpoint)
  // This stage acted on a checkpoint before it was told to save.
  | not_told_to_save(stage: Text, checkpoint: Checkpoint)
  // The event contradicts this stage's earlier report that it had saved.
  | already_saved(stage: Text, checkpoint: Checkpoint)
  // Some stage hasn't saved this checkpoint, so it has no manifest to store.
  | no_manifest(Checkpoint)
  // This stage gave two positions for one partition, so a restart couldn't tell where to resume.
  // Or, with `carry_positions`, it left out a partition for which it has two different offsets.
  | repeated_partition(stage: Text, partition: Text)

pub Refusal is Shown {
  fn text(self) -> Text {
    match self {
      :busy(checkpoint) => "checkpoint {checkpoint} is still under way"
      :out_of_numbers => "the last checkpoint number has been used"
      :unknown_stage(stage) => "{stage} isn't a stage"
      :unknown_input(input) => "{input} isn't in the pipeline"
      :marker_after_end(input) => "a marker arrived on {input}, which had ended"
      :not_begun(checkpoint) => "checkpoint {checkpoint} hasn't begun"
      :not_told_to_save(stage, checkpoint) => "{stage} wasn't told to save checkpoint {checkpoint}"
      :already_saved(stage, checkpoint) => "{stage} has already saved checkpoint {checkpoint}"
      :no_manifest(checkpoint) => "checkpoint {checkpoint} has no manifest to store"
      :repeated_partition(stage, partition) => "{stage} gave two positions for {partition}"
    }
  }
}
