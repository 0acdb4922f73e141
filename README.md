# Stream Checkpoint Aligner

A library for Rust that tells the stages of a pipeline when to pause inputs, save state and release
output, so that a restart has one consistent place to resume.
