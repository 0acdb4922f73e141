// The record of a checkpoint that every stage has saved.

import ./protocol { Checkpoint }

// Where a stage will go on reading something outside the pipeline, such as a log or a file.
pub data Position { partition: Text, offset: u64 }

pub data Manifest {
  checkpoint: Checkpoint,
  // Every stage, with the positions that it reported when it saved.
  positions: Map<Text, List<Position>>,
}
