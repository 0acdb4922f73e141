// The shape of a pipeline: its stages, and the streams between them.

import graph

// One step of the pipeline. Parallel copies of a step are separate stages.
pub data Stage {
  name: Text,
  // The names of the stages that send to this one. A source has none.
  inputs: List<Text>,
}

// The stream that `stage` reads and `from` writes.
pub data Input { stage: Text, from: Text }

// Why a list of stages can't be checkpointed.
pub type BadPipeline =
  | no_stages
  | repeated_stage(Text)
  | repeated_input(Input)
  | unknown_sender(Input)
  // Each of these stages would wait forever for a marker from the next.
  | cycle(List<Text>)

pub Input is Shown {
  fn text(self) -> Text { "the input of {@stage} from {@from}" }
}

pub BadPipeline is Shown {
  fn text(self) -> Text {
    match self {
      :no_stages => "the pipeline has no stages"
      :repeated_stage(name) => "two stages are named {name}"
      :repeated_input(input) => "{input} is listed twice"
      :unknown_sender(input) => "{input.stage} reads from {input.from}, which isn't a stage"
      :cycle(names) => "these stages feed each other in a cycle: {names.join(", ")}"
    }
  }
}

// Whether the stages really have this fault. `graph` has no claim about the cycles that it finds,
// so those are only tested.
pub spec fn BadPipeline.is_true_of(self, stages: [Stage]) -> Bool {
  match self {
    :no_stages => stages.is_empty()
    :repeated_stage(name) => any i in 0..stages.size {
      any j in 0..i { stages[i].name == name and stages[j].name == name }
    }
    :repeated_input(input) => any stage in stages {
      stage.name == input.stage and stage.inputs.count_of(input.from) > 1
    }
    :unknown_sender(input) => lists_input(stages, input) and not lists_stage(stages, input.from)
    :cycle(_) => true
  }
}

spec fn lists_stage(stages: [Stage], name: Str) -> Bool { stages.any(stage => stage.name == name) }

spec fn lists_input(stages: [Stage], input: Input) -> Bool {
  stages.any(stage => stage.name == input.stage and stage.inputs.has(input.from))
}

pub type Topology {
  // For each stage, the stages that are still sending to it.
  pub readonly senders: Map<Text, Set<Text>>,
  pub readonly ended: Set<Input> = Set(),
}
  claim every input in @ended { not @is_live(input) }

pub fn Topology.new(stages: [Stage]) -> Topology fails BadPipeline {
  claim if succeeds { result.matches(stages) and not result.senders.is_empty() }
  claim if fails fault { fault.is_true_of(stages) }

  // No stage waits for a marker from one that doesn't exist.
  claim if succeeds {
    every input: Input {
      if result.is_live(input) { result.has_stage(input.from) }
    }
  }

  check(stages)
  var topology = Topology { senders: Map() }
  for at, stage in stages {
    invariant topology.ended.is_empty() and topology.matches(stages[..at])

    topology.senders[stage.name] = Set.of(stage.inputs)
  }

  topology
}

pub fn Topology.has_stage(self, name: Str) -> Bool { @senders.has(name) }

pub fn Topology.is_live(self, input: Input) -> Bool {
  @senders.get(input.stage) is some(senders) and senders.has(input.from)
}

pub spec fn Topology.has_input(self, input: Input) -> Bool { @is_live(input) or @ended.has(input) }

pub spec fn Topology.matches(self, stages: [Stage]) -> Bool {
  @ended.is_empty()
    and every name: Text { @has_stage(name) == lists_stage(stages, name) }
    and every input: Input { @is_live(input) == lists_input(stages, input) }
}

pub fn Topology.end(edit self, input: Input) {
  proved require @is_live(input)
  claim every other: Input {
    @is_live(other) == ((old self).is_live(other) and other != input)
  }

  claim every name: Text { @has_stage(name) == (old self).has_stage(name) }

  @senders[input.stage].swap_remove(input.from)
  @ended.add(input)
}

spec fn has_distinct_names(stages: [Stage]) -> Bool {
  every i in 0..stages.size {
    every j in 0..i { stages[i].name != stages[j].name }
  }
}

fn check(stages: [Stage]) fails BadPipeline {
  claim if succeeds { has_distinct_names(stages) }
  claim if succeeds {
    every stage in stages {
      every from in stage.inputs { lists_stage(stages, from) }
    }
  }

  claim if fails fault { fault.is_true_of(stages) }

  if stages.is_empty() { fail :no_stages }

  var names = Set<Text>()
  for at, stage in stages {
    invariant every name: Text { names.has(name) == lists_stage(stages[..at], name) }
    invariant has_distinct_names(stages[..at])

    if not names.add(stage.name) { fail :repeated_stage(stage.name) }
  }

  var inputs = Set<Input>()
  for at, stage in stages {
    prove not lists_stage(stages[..at], stage.name)
    for i, from in stage.inputs {
      invariant every seen in inputs {
        lists_stage(stages[..at], seen.stage)
          or (seen.stage == stage.name and stage.inputs[..i].has(seen.from))
      }

      invariant every earlier in stage.inputs[..i] { names.has(earlier) }

      prove if stage.inputs[..i].has(from) { stage.inputs.count_of(from) > 1 }
      input = Input { stage: stage.name, from }
      if not names.has(from) { fail :unknown_sender(input) }
      if not inputs.add(input) { fail :repeated_input(input) }
    }
  }

  edges = inputs.map(input => (input.stage, input.from))
  if graph.dependency_order(names.keys(), edges) is :cycle(cycle) { fail :cycle(cycle) }
}
