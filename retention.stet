// Decides which complete checkpoints stay in storage.

import ./protocol { Action, Checkpoint }

pub type KeepCount = Size where it >= 1, "has to be at least 1"

pub type Retention {
  limit: KeepCount,
  // The oldest comes first.
  pub readonly kept: List<Checkpoint> = [],
}

pub fn Retention.new(limit: KeepCount) -> Retention { Retention { limit } }

// Adds the latest complete checkpoint, and deletes the oldest if there are now too many.
pub fn Retention.add(edit self, checkpoint: Checkpoint) -> List<Action> {
  @kept.push(checkpoint)
  if @kept.size > @limit { [:delete(@kept.remove(0))] } else { [] }
}
