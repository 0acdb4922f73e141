// Decides which complete checkpoints stay in storage.

import ./protocol { Action, Checkpoint }

pub type KeepCount = Size where it >= 1, "has to be at least 1"

pub type Retention {
  pub readonly limit: KeepCount,
  // The oldest comes first. There may be millions, so no event may go through them all.
  checkpoints: Deque<Checkpoint>,
}
  claim @checkpoints.size <= @limit and is_ascending(@checkpoints.items())

// Keeps the latest of the complete checkpoints, which are given oldest first.
pub fn Retention.new(limit: KeepCount, complete: [Checkpoint]) -> Retention {
  proved require is_ascending(complete)
  claim result.kept().last() == complete.last()
  claim every checkpoint in result.kept() { complete.has(checkpoint) }

  Retention { limit, checkpoints: Deque.of(complete.last_items(limit)) }
}

pub spec fn Retention.kept(self) -> [Checkpoint] { @checkpoints.items() }

pub fn Retention.latest(self) -> Checkpoint? {
  claim result == @kept().last()

  @checkpoints.last()
}

pub fn Retention.keeps(self, checkpoint: Checkpoint) -> Bool {
  claim result == @kept().has(checkpoint)

  at = @checkpoints.size.partition_point(i => @checkpoints[i] < checkpoint)
  @checkpoints.get(at) == checkpoint
}

// Adds the latest complete checkpoint, and deletes the oldest if there are now too many.
pub fn Retention.add(edit self, checkpoint: Checkpoint) -> List<Action> {
  proved require every earlier in @kept() { earlier < checkpoint }

  @checkpoints.push_back(checkpoint)
  if @checkpoints.size > @limit { [:delete(@checkpoints.remove(0))] } else { [] }
}

pub spec fn is_ascending(checkpoints: [Checkpoint]) -> Bool {
  every i in 0..checkpoints.size {
    every j in 0..i { checkpoints[j] < checkpoints[i] }
  }
}
