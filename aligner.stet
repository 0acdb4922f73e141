// Tells the stages of a pipeline when to pause inputs, save state and release output, so that a
// restart has one consistent place to resume.

import ./topology { BadPipeline, Stage, Topology }

// The checkpoints of one run of a pipeline.
pub type Aligner { topology: Topology }

export fn Aligner.new(stages: [Stage]) -> Aligner fails BadPipeline {
  Aligner { topology: Topology(stages) }
}
