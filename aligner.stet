// Tells the stages of a pipeline when to pause inputs, save state and release output, so that a
// restart has one consistent place to resume. The pipeline reports each `Event`, and carries out
// the `Action`s that come back. It keeps the records, the threads, the storage and the clock.

part start, report, handlers

import ./assignment {
  Assignment, are_as_stored, assign, empty_assignments, follow_changes, lose_and_repeat_nothing,
}
import ./carry { Carry, offset_in }
import ./faults { CannotResume, check_version, is_version_fault }
import ./manifest { Manifest, Position, Version, first_repeat, has_distinct_partitions }
import ./plan { Plan, applying, changes_due, has_changes_at_zero }
import ./protocol { Action, Checkpoint, Event, Refusal }
import ./recovery { Stored }
import ./retention { KeepCount, Retention }
import ./round { Round }
import ./topology { BadPipeline, Input, Stage, Topology }

// The checkpoints of one run of a pipeline.
pub type Aligner {
  topology: Topology,
  timeout: Timeout,
  retention: Retention,
  // What each manifest of this run records.
  version: Version,
  last_begun: Checkpoint,
  // The positions that the stages needn't list again, or none if that setting is off.
  carry: Carry?,
  // The checkpoint that's under way.
  round: Round? = none,
  // Every event that has been reported, and every action that `report` has returned. Only the
  // claims use these, so they take no memory.
  history: ProofOnly<List<Event>> = proof_only([]),
  told: ProofOnly<List<Action>> = proof_only([]),
}
  // **One snapshot.** A stage is told to save a checkpoint at most once. A second snapshot would
  // take in records from behind the marker.
  claim every stage: Text {
    every checkpoint: Checkpoint { @told.count_of(:save(stage, checkpoint)) <= 1 }
  }
  claim every stage: Text {
    every checkpoint: Checkpoint {
      if @told.has(:save(stage, checkpoint)) { @is_past_alignment(stage, checkpoint) }
    }
  }
  // With no stages, no snapshot would ever bring the manifest.
  claim not @topology.senders.is_empty()
  // The round covers every stage, and counts no marker or snapshot that wasn't reported.
  claim if @round is some(round) {
    every input: Input {
      if @topology.is_live(input) and not round.awaits(input) {
        @history.has(:marker_arrived(input, round.checkpoint))
      }
    }
  }
  claim if @round is some(round) {
    every stage: Text { round.has_stage(stage) == @topology.has_stage(stage) }
  }
  claim if @round is some(round) {
    every stage, positions in round.saved {
      @history.has(:saved(stage, round.checkpoint, positions))
    }
  }
  // It never waits for an input that has ended.
  claim if @round is some(round) {
    every input: Input {
      if round.awaits(input) { @topology.is_live(input) }
    }
  }
  // No stage waits for a marker that it can't read, or can read past one before it saves.
  claim if @round is some(round) {
    every input: Input {
      if @topology.is_live(input) {
        round.is_paused(input) == (not round.awaits(input) and not round.is_aligned(input.stage))
      }
    }
  }
  // Each checkpoint is taken under the run's version.
  claim if @round is some(round) { round.version == @version }
  // The round has a higher number than any complete checkpoint.
  claim every checkpoint in @retention.kept() { checkpoint <= @last_begun }
  claim if @round is some(round) {
    round.checkpoint == @last_begun and not @retention.kept().has(round.checkpoint)
  }
  // Positions are carried for every stage, and take in each snapshot of the round.
  claim if @carry is some(carry) {
    every stage: Text {
      carry.has_stage(stage) == @topology.has_stage(stage) and carry.as_of(stage) <= @last_begun
    }
  }
  claim if @carry is some(carry) and @round is some(round) {
    every stage: Text {
      round.saved.has(stage) == (carry.as_of(stage) == round.checkpoint)
    }
  }
  claim if @carry is some(carry) and @round is some(round) {
    every stage, listed in round.saved { carry.has_recorded(stage, listed) }
  }

export fn Aligner.latest_complete(self) -> Checkpoint? { @retention.latest() }

// Returns the time from which a `tick` would abandon the checkpoint that's under way. There's none
// once its manifest has been handed out, since a restart might find that and need its snapshots.
export fn Aligner.deadline(self) -> Duration? {
  // No input is paused without a deadline.
  claim every input: Input {
    if @is_paused(input) { result is not none }
  }

  // Nor does a checkpoint wait for a snapshot without one.
  claim result == if @is_storing(@last_begun) { none } else { @round?.deadline }

  if @round is some(round) and not round.is_fully_saved() { round.deadline } else { none }
}
