// What the library's tests share. The plain models beside this file use none of it.

import ../aligner { Aligner }
import ../manifest { Manifest, Position }
import ../protocol { Action, Checkpoint }
import ../topology { Input, Stage }

// Returns some sources, and a counter that reads them all.
pub fn pipeline(sources: List<Text>, counter: Str = "count") -> List<Stage> {
  sources.map(name => Stage { name, inputs: [] }) + [Stage { name: counter, inputs: sources }]
}

// Reads a list such as "d1=1200 d2=900".
pub fn positions(text: Str) -> List<Position> {
  text.words().map(word => {
    (partition, digits) = word.cut('=')
    Position { partition, offset: digits?.to_u64() else panic("no offset") }
  })
}

// Returns a manifest of `pipeline(["north", "south"])`, with these positions for its sources.
pub fn depot_manifest(checkpoint: Checkpoint, north: Str, south: Str = "d3=50") -> Manifest {
  lists: List<(Text, Text)> = [("north", north), ("south", south), ("count", "")]
  Manifest { checkpoint, positions: Map.of(lists, ((stage, text)) => (stage, positions(text))) }
}

// Has each of these stages in turn read its markers and save, with any positions that `listed` has
// for it. The last one has to bring the manifest and nothing else, and that's returned.
pub fn save_stages(
  edit aligner: Aligner,
  stages: [Stage],
  checkpoint: Checkpoint,
  listed: Map<Text, List<Position>> = Map(),
) -> Manifest {
  var answer = List<Action>()
  for stage in stages {
    for from in stage.inputs {
      _ = aligner.report(:marker_arrived(Input { stage: stage.name, from }, checkpoint))
    }

    answer = aligner.report(:saved(stage.name, checkpoint, listed.get(stage.name) else []))
  }

  [:store_manifest(manifest)] = answer else panic("no manifest")
  manifest
}
