// Runs random pipelines that do as the aligner says, with slow streams, slow storage, failed saves
// and crashes. The rules are checked from the pipeline's own records, not from the aligner's state.

import random
import ../aligner { Aligner, Settings, start }
import ../manifest { Manifest, Position }
import ../protocol { Action, Checkpoint, Event }
import ../recovery { Stored }
import ../topology { Input, Stage }

const parcels_per_source = 30

// A parcel's number and the stages that it has passed through.
type Route = Text
type Message = parcel(Route) | marker(Checkpoint) | end

type Stream {
  messages: Deque<Message> = Deque(),
  markers_read: Set<Checkpoint> = Set(),
  is_paused: Bool = false,
  has_ended: Bool = false,
}

type Worker {
  // All that the stage has handled, which is both its state and its output.
  seen: List<Route> = [],
  offset: u64 = 0,
  // The offset that it last listed, or that the start gave it.
  listed: u64? = none,
  is_finished: Bool = false,
  mailbox: Deque<Action> = Deque(),
}

type Upload { stage: Text, checkpoint: Checkpoint, seen: List<Route>, offset: u64 }

// What survives a crash.
type Storage {
  snapshots: Map<Checkpoint, Map<Text, List<Route>>> = Map(),
  manifests: Map<Checkpoint, Text> = Map(),
  committed: Map<Text, List<Route>> = Map(),
}

type Run {
  stages: List<Stage>,
  settings: Settings,
  storage: Storage,
  aligner: Aligner,
  workers: Map<Text, Worker> = Map(),
  streams: Map<Input, Stream> = Map(),
  uploads: List<Upload> = [],
  chores: Deque<Action> = Deque(),
  // The inputs that were told to pause and not to resume, whether or not their stages have heard.
  told_to_pause: Set<Input> = Set(),
  is_under_way: Bool = false,
  now: Duration = 0s,
}

fn Run.new(stages: [Stage], settings: Settings, storage: Storage) -> Run {
  manifests = storage.manifests.values().map(text => Manifest.decode(text))
  started = start(stages, settings, Stored { manifests, checkpoints: storage.snapshots.keys() })
  var run = Run { stages, settings, storage, aligner: started.aligner }

  for stage in stages {
    var worker = Worker {}
    if started.resume_from is some(manifest) {
      assignment = started.assignments[stage.name]
      worker.seen =
        assignment.snapshots.flat_map(name => storage.snapshots[manifest.checkpoint][name])
      worker.offset = assignment.positions[0].offset
      worker.listed = worker.offset
    }

    run.workers[stage.name] = worker
    for from in stage.inputs { run.streams[Input { stage: stage.name, from }] = Stream {} }
  }

  run.dispatch(started.actions)
  run
}

fn Run.report(edit self, event: Event) {
  actions = @aligner.report(event)
  @dispatch(actions)
}

fn Run.dispatch(edit self, actions: [Action]) {
  for action in actions {
    match action {
      :pause(input) => expect @told_to_pause.add(input)
      :resume(input) => expect @told_to_pause.swap_remove(input)
      :commit(_) | :abandoned(_, _) => @is_under_way = false
      else => {}
    }

    match action {
      :pause(input) | :resume(input) => @workers[input.stage].mailbox.push_back(action)
      :save(stage, _) => @workers[stage].mailbox.push_back(action)
      :store_manifest(_) | :commit(_) | :delete(_) => @chores.push_back(action)
      :abandoned(_, _) => {}
    }
  }

  expect @is_under_way or @told_to_pause.is_empty()
}

fn Run.send(edit self, stage: Str, message: Message) {
  if @workers[stage].is_finished { return }
  for input, edit stream in @streams {
    if input.from == stage { stream.messages.push_back(message) }
  }
}

fn Run.handle(edit self, stage: Str, route: Str) {
  @workers[stage].seen.push("{route} {stage}")
  @send(stage, :parcel("{route} {stage}"))
}

fn Run.obey(edit self, stage: Str) {
  while @workers[stage].mailbox.pop_front() is some(action) {
    match action {
      :pause(input) | :resume(input) => @streams[input].is_paused = action is :pause(_)
      :save(_, checkpoint) => @save(stage, checkpoint)
      else => panic("not an action for a stage")
    }
  }
}

fn Run.save(edit self, stage: Str, checkpoint: Checkpoint) {
  for input, stream in @streams {
    if input.stage == stage {
      expect stream.has_ended or stream.markers_read.has(checkpoint)
    }
  }

  worker = @workers[stage]
  @uploads.push(Upload { stage, checkpoint, seen: worker.seen, offset: worker.offset })
  @send(stage, :marker(checkpoint))
}

fn Run.read(edit self, input: Input) {
  if @streams[input].is_paused { return }

  match @streams[input].messages.pop_front() else return {
    :parcel(route) => return @handle(input.stage, route)
    :marker(checkpoint) => {
      @streams[input].markers_read.add(checkpoint)
      @report(:marker_arrived(input, checkpoint))
    }
    :end => {
      @streams[input].has_ended = true
      @report(:input_ended(input))
    }
  }

  @obey(input.stage)
}

// Lets a stage handle one message, or finish if there will be no more.
fn Run.work(edit self, stage: Stage, edit rng: random.Rng) {
  live =
    @streams.filter((input, stream) => input.stage == stage.name and not stream.has_ended).keys()
  if rng.choice(live) is some(input) { return @read(input) }

  if stage.inputs.is_empty() and @workers[stage.name].offset < parcels_per_source {
    @handle(stage.name, "{@workers[stage.name].offset}")
    @workers[stage.name].offset += 1
  } else {
    @send(stage.name, :end)
    @workers[stage.name].is_finished = true
  }
}

// Snapshots land in any order, and one that fails leaves an empty file.
fn Run.finish_upload(edit self, edit rng: random.Rng, is_failure: Bool) {
  if @uploads.is_empty() { return }

  Upload { stage, checkpoint, seen, offset } = @uploads.remove(rng.below(@uploads.size))
  @storage.snapshots.get_or_insert(checkpoint, Map())[stage] = if is_failure { [] } else { seen }
  if is_failure { return @report(:save_failed(stage, checkpoint)) }
  if @settings.carry_positions and @workers[stage].listed == offset {
    return @report(:saved(stage, checkpoint, []))
  }

  @workers[stage].listed = offset
  @report(:saved(stage, checkpoint, [Position { partition: "scans", offset }]))
}

fn Run.do_chore(edit self) {
  match @chores.pop_front() else return {
    :store_manifest(manifest) => {
      @storage.manifests[manifest.checkpoint] = manifest.encode()
      @report(:manifest_stored(manifest.checkpoint))
    }
    :commit(checkpoint) => for stage in @stages {
      expect @storage.manifests.has(checkpoint)
      output = @storage.snapshots[checkpoint][stage.name]
      edit committed = @storage.committed.get_or_insert(stage.name, [])
      expect output.first_items(committed.size) == committed
      committed = copy output
    }
    :delete(checkpoint) => {
      expect @storage.manifests.keys().max() != checkpoint
      @storage.manifests.swap_remove(checkpoint)
      @storage.snapshots.swap_remove(checkpoint)
    }
    else => panic("not an action for storage")
  }
}

// Takes one step in which nothing goes wrong.
fn Run.step(edit self, edit rng: random.Rng) {
  stage = @stages[rng.below(@stages.size)]
  match rng.below(8) {
    0 => if not @is_under_way {
      @is_under_way = true
      @report(:begin(@now))
    }
    1 => @do_chore()
    2 | 3 => @finish_upload(edit rng, is_failure: false)
    4 => @obey(stage.name)
    else => @work(stage, edit rng)
  }
}

// Each stage reads from some of the ones before it.
fn random_stages(edit rng: random.Rng) -> List<Stage> {
  var stages = List<Stage>()
  for number in 0..1 + rng.below(5) {
    inputs = stages.filter(_ => rng.below(2) == 0).map(stage => stage.name)
    stages.push(Stage { name: "s{number}", inputs })
  }

  stages
}

// Every parcel reaches a stage once by each path that leads there.
fn expected_routes(stages: [Stage]) -> Map<Text, List<Route>> {
  var routes = Map<Text, List<Route>>()
  for stage in stages {
    var incoming = stage.inputs.flat_map(from => routes[from])
    if stage.inputs.is_empty() { incoming = List.filled_by(parcels_per_source, n => "{n}") }
    routes[stage.name] = incoming.map(route => "{route} {stage.name}").sorted()
  }

  routes
}

test "every parcel is committed exactly once, despite delays, failures and crashes" (seed: u64) {
  var rng = random.new(seed)
  stages = random_stages(edit rng)
  settings = Settings {
    timeout: 1ms + 1ms * rng.below(400),
    keep: 1 + rng.below(3),
    carry_positions: each(false, true),
  }

  var run = Run(stages, settings, Storage {})

  for _ in 0..1500 {
    run.now += 1ms
    match rng.below(300) {
      0 => run = Run(stages, settings, run.storage)
      1..=3 => run.finish_upload(edit rng, is_failure: true)
      4..=20 => run.report(:tick(run.now))
      else => run.step(edit rng)
    }
  }

  // Once the trouble stops, the pipeline has to finish, and leave no litter in storage.
  expected = expected_routes(stages)
  total = expected.values().sum(routes => routes.size)
  for _ in 0..100_000 {
    is_quiet = not run.is_under_way and run.chores.is_empty() and run.uploads.is_empty()
    if is_quiet and run.storage.committed.values().sum(routes => routes.size) >= total { break }
    run.step(edit rng)
  }

  for stage, routes in expected { expect run.storage.committed[stage].sorted() == routes }
  expect run.storage.manifests.size <= settings.keep
  expect run.storage.snapshots.keys().sorted() == run.storage.manifests.keys().sorted()
}
