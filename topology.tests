fn stage(name: Str, inputs: List<Text> = []) -> Stage { Stage { name, inputs } }

test "stages may be listed in any order" {
  topology = Topology([stage("count", ["north", "south"]), stage("south"), stage("north")])
  expect topology.has_stage("south") and not topology.has_stage("west")
  expect topology.is_live(Input { stage: "count", from: "north" })
  expect not topology.is_live(Input { stage: "north", from: "count" })
}

test "a pipeline needs stages with different names" {
  expect Topology([]) fails :no_stages
  expect Topology([stage("scan"), stage("scan")]) fails :repeated_stage("scan")
}

test "each input names a different stage" {
  expect Topology([stage("count", ["scan"])]) fails :unknown_sender(Input {
    stage: "count",
    from: "scan",
  })

  expect Topology([stage("scan"), stage("count", ["scan", "scan"])]) fails :repeated_input(Input {
    stage: "count",
    from: "scan",
  })
}

test "a cycle is refused, and a diamond isn't one" {
  expect Topology([stage("retry", ["retry"])]) fails :cycle(["retry"])
  expect Topology([stage("a"), stage("b", ["a", "c"]), stage("c", ["b"])]) fails :cycle([_, _])
  _ = Topology([stage("a"), stage("b", ["a"]), stage("c", ["a"]), stage("d", ["b", "c"])])
}

test "of all pipelines with three stages, just those with a cycle are refused" {
  names: List<Text> = ["a", "b", "c"]
  var inputs = Map<Text, List<Text>>()
  for name in names {
    inputs[name] = []
    for from in names {
      if each(false, true) { inputs[name].push(from) }
    }
  }

  // Markers spread from the sources, and reach every stage unless there's a cycle.
  var reached = List<Text>()
  for _ in names {
    reached = names.filter(name => inputs[name].all(from => reached.has(from)))
  }

  _ = Topology(names.map(name => stage(name, inputs[name]))) catch :cycle(cycle) {
    expect reached != names and not cycle.is_empty()
    for at, name in cycle { expect inputs[name].has(cycle[(at + 1) % cycle.size]) }
    return
  }

  expect reached == names
}

test "of two faults, a repeated stage comes first, then the first bad input, and a cycle last" {
  expect Topology([stage("a", ["x"]), stage("a")]) fails :repeated_stage("a")

  (from_x, from_a) = (Input { stage: "b", from: "x" }, Input { stage: "b", from: "a" })
  expect Topology([stage("a"), stage("b", ["x", "a", "a"])]) fails :unknown_sender(from_x)
  expect Topology([stage("a"), stage("b", ["a", "a", "x"])]) fails :repeated_input(from_a)
  expect Topology([stage("a", ["a"]), stage("b", ["x"])]) fails :unknown_sender(from_x)
}
