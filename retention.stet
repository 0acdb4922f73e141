// Decides which complete checkpoints stay in storage.

import ./protocol { Action, Checkpoint }

pub type KeepCount = Size where it >= 1, "has to be at least 1"

pub type Retention {
  pub readonly limit: KeepCount,
  // The oldest comes first.
  pub readonly kept: List<Checkpoint>,
}
  claim @kept.size <= @limit and is_ascending(@kept)

// Keeps the latest of the complete checkpoints, which are given oldest first.
pub fn Retention.new(limit: KeepCount, complete: [Checkpoint]) -> Retention {
  proved require is_ascending(complete)
  claim result.kept.last() == complete.last()
  claim every checkpoint in result.kept { complete.has(checkpoint) }

  Retention { limit, kept: complete.last_items(limit) }
}

// Adds the latest complete checkpoint, and deletes the oldest if there are now too many.
pub fn Retention.add(edit self, checkpoint: Checkpoint) -> List<Action> {
  proved require every earlier in @kept { earlier < checkpoint }

  @kept.push(checkpoint)
  if @kept.size > @limit { [:delete(@kept.remove(0))] } else { [] }
}

pub spec fn is_ascending(checkpoints: [Checkpoint]) -> Bool {
  every i in 0..checkpoints.size {
    every j in 0..i { checkpoints[j] < checkpoints[i] }
  }
}
