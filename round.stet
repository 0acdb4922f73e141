// One checkpoint on its way through the pipeline.

import ./carry { Carry }
import ./manifest { Manifest, Position, Version, find_repeat, has_distinct_partitions }
import ./protocol { Action, Checkpoint, Reason, Refusal }
import ./topology { Input, Topology }

// Lines up the markers at one stage. The stage is told to save as soon as nobody is awaited.
type Gate {
  // The senders whose marker is still to come.
  awaited: Set<Text>,
  paused: List<Input> = [],
}

pub type Round {
  pub readonly checkpoint: Checkpoint,
  pub readonly version: Version,
  pub readonly deadline: Duration,
  gates: Map<Text, Gate>,
  pub readonly unsaved: Set<Text>,
  pub readonly saved: Map<Text, List<Position>> = Map(),
}
  claim every stage: Text {
    @gates.has(stage) == (@unsaved.has(stage) or @saved.has(stage))
  }
  claim every stage in @unsaved { not @saved.has(stage) }
  claim every _, positions in @saved { has_distinct_partitions(positions) }
  claim every stage, gate in @gates {
    every input in gate.paused { input.stage == stage }
  }
  claim every stage, gate in @gates {
    if gate.awaited.is_empty() { gate.paused.is_empty() } else { @unsaved.has(stage) }
  }

pub fn Round.new(
  checkpoint: Checkpoint,
  version: Version,
  deadline: Duration,
  topology: Topology,
) -> Round {
  claim result.checkpoint == checkpoint
    and result.version == version
    and result.deadline == deadline
  claim every input: Input { result.awaits(input) == topology.is_live(input) }
  claim every stage: Text { result.has_stage(stage) == topology.has_stage(stage) }
  claim result.saved.is_empty()
  claim result.unsaved.is_empty() == topology.senders.is_empty()
  claim every input: Input { not result.is_paused(input) }

  var gates = Map<Text, Gate>()
  for stage, senders in topology.senders {
    // Each stage so far has a gate that awaits all its senders.
    invariant every name: Text {
      gates.has(name) == (topology.has_stage(name) and not _rest.has(name))
    }

    invariant every name, gate in gates {
      gate.paused.is_empty() and identical(gate.awaited, topology.senders[name])
    }

    gates[stage] = Gate { awaited: senders }
  }

  Round { checkpoint, version, deadline, gates, unsaved: Set.of(topology.senders.keys()) }
}

// Tells the stages that have no marker to wait for to save.
pub fn Round.first_saves(self) -> List<Action> {
  claim every action in result { action is :save(_, checkpoint) and checkpoint == @checkpoint }
  claim every stage: Text {
    result.count_of(:save(stage, @checkpoint)) == Int(@is_aligned(stage))
  }

  var actions = List<Action>()
  for stage, gate in @gates {
    if gate.awaited.is_empty() { actions.push(:save(stage, @checkpoint)) }
  }

  actions
}

pub spec fn Round.has_stage(self, stage: Str) -> Bool { @gates.has(stage) }

pub spec fn Round.is_paused(self, input: Input) -> Bool {
  @gates.get(input.stage) is some(gate) and gate.paused.has(input)
}

pub fn Round.awaits(self, input: Input) -> Bool {
  @gates.get(input.stage) is some(gate) and gate.awaited.has(input.from)
}

// Whether the stage has been told to save.
pub fn Round.is_aligned(self, stage: Str) -> Bool {
  claim result
    == (@has_stage(stage) and every input: Input {
      if input.stage == stage { not @awaits(input) }
    })

  prove if @gates.get(stage) is some(gate) {
    every from in gate.awaited { @awaits(Input { stage, from }) }
  }

  @gates.get(stage) is some(gate) and gate.awaited.is_empty()
}

pub fn Round.is_fully_saved(self) -> Bool {
  claim result == every stage: Text {
    if @has_stage(stage) { @saved.has(stage) }
  }

  @unsaved.is_empty()
}

// Pauses the input, unless its marker is the last one that its stage awaits, or a repeat.
pub fn Round.add_marker(edit self, input: Input) -> List<Action> fails Refusal {
  // A stage that passes a marker on early would put it ahead of records that its snapshot covers.
  if not @is_aligned(input.from) { fail :not_told_to_save(input.from, @checkpoint) }
  if not @awaits(input) { return [] }

  edit gate = @gates[input.stage]
  gate.awaited.swap_remove(input.from)
  if gate.awaited.is_empty() { return gate.open(input.stage, @checkpoint) }

  gate.paused.push(input)
  [:pause(input)]
}

// Stops waiting for the marker of an input that has ended.
pub fn Round.excuse(edit self, input: Input) -> List<Action> {
  if not @awaits(input) { return [] }

  edit gate = @gates[input.stage]
  gate.awaited.swap_remove(input.from)
  if gate.awaited.is_empty() { gate.open(input.stage, @checkpoint) } else { [] }
}

// Asks for the manifest to be stored, if this is the last stage to save.
pub fn Round.add_snapshot(
  edit self,
  stage: Str,
  positions: [Position],
  carry: Carry?,
) -> List<Action> fails Refusal {
  proved require if carry is some(known) {
    known.has_stage(stage) and every name, listed in @saved { known.has_recorded(name, listed) }
  }

  if not @is_aligned(stage) { fail :not_told_to_save(stage, @checkpoint) }
  if @saved.get(stage) is some(earlier) {
    if earlier != positions { fail :already_saved(stage, @checkpoint) }
    return []
  }

  if find_repeat(positions) is some(at) { fail :repeated_partition(stage, positions[at].partition) }
  if carry?.first_unclear(stage, positions) is some(partition) {
    fail :repeated_partition(stage, partition)
  }

  @unsaved.swap_remove(stage)
  @saved[stage] = positions
  if not @is_fully_saved() { return [] }

  filled = if carry is some(known) { known.fill_in(@saved) } else { @saved }
  [:store_manifest(Manifest { checkpoint: @checkpoint, version: @version, positions: filled })]
}

// Returns what the pipeline has to do if this checkpoint is given up.
pub fn Round.abandonment(self, reason: Reason) -> List<Action> {
  claim result.first() is some(:abandoned(checkpoint, _)) and checkpoint == @checkpoint
  claim result.has(:delete(@checkpoint))
  claim every input: Input { result.has(:resume(input)) == @is_paused(input) }

  claim every action in result {
    action is :abandoned(_, _) | :resume(_) or action == :delete(@checkpoint)
  }

  var actions: List<Action> = [:abandoned(@checkpoint, reason)]
  for _, gate in @gates {
    invariant every input: Input {
      actions.has(:resume(input)) == (@is_paused(input) and not _rest.has(input.stage))
    }

    actions += gate.resumes()
  }

  actions + [:delete(@checkpoint)]
}

// The save comes first, or the snapshot could include records from behind a marker.
fn Gate.open(edit self, stage: Str, checkpoint: Checkpoint) -> List<Action> {
  actions = [Action.save(stage, checkpoint)] + @resumes()
  @paused.clear()
  actions
}

fn Gate.resumes(self) -> List<Action> { @paused.map(input => Action.resume(input)) }
