import ./aligner { Settings, Start, start }
import ./assignment { Assignment }
import ./retention { KeepCount }
import ./tests/helpers { depot_manifest, pipeline, positions, save_stages }

const stages = pipeline(["scan"])

fn manifest_of(checkpoint: Checkpoint, names: List<Text> = ["scan", "count"]) -> Manifest {
  Manifest { checkpoint, positions: Map.of(names, name => (name, positions("scans={checkpoint}"))) }
}

fn restart(manifests: [Manifest], checkpoints: [Checkpoint] = [], keep: KeepCount = 1) -> Start {
  start(stages, Settings { timeout: 10s, keep }, Stored { manifests, checkpoints })
}

test "a first run starts from the beginning" {
  first = restart([])
  expect first.resume_from is none and first.actions == []
  expect first.assignments == Map.of(stages, stage => (stage.name, Assignment {}))
}

test "a restart gives each stage its own snapshot and positions" {
  own = positions("scans=2")
  expect restart([manifest_of(2), manifest_of(1)]).assignments
    == Map.of(stages, stage => (stage.name, Assignment { snapshots: [stage.name], positions: own }))
}

test "a restart resumes from the latest manifest, commits it again and clears away the rest" {
  manifests = [manifest_of(5), manifest_of(10), manifest_of(2), manifest_of(10)]
  again = restart(manifests, [11, 2, 7, 10, 11], keep: 2)
  expect again.resume_from == manifest_of(10)
  expect again.actions == [:commit(10), :delete(2), :delete(7), :delete(11)]
  expect again.aligner.latest_complete() == 10
}

test "the checkpoints that a restart keeps stay until newer ones push them out" {
  var aligner = restart([manifest_of(5), manifest_of(2), manifest_of(8)], keep: 2).aligner
  expect aligner.report(:saved("scan", 5, [])) == []
  expect aligner.report(:save_failed("scan", 5)) fails :already_saved("scan", 5)

  _ = aligner.report(:begin(0s))
  _ = save_stages(edit aligner, stages, 9)
  expect aligner.report(:manifest_stored(9)) == [:commit(9), :delete(5)]
}

test "snapshots with no manifest aren't a place to resume" {
  again = restart([], [1, 2])
  expect again.resume_from is none and again.actions == [:delete(1), :delete(2)]
}

test "a number that's in storage isn't used again" {
  var again = each(restart([manifest_of(4)], [6]), restart([manifest_of(6)], [4]))
  expect again.aligner.report(:begin(0s)) == [:save("scan", 7)]

  again = restart([], [u64.max_value()])
  expect again.aligner.report(:begin(0s)) fails :out_of_numbers
}

test "a restart never falls back past a manifest that doesn't fit" {
  expect restart([manifest_of(1), manifest_of(2, ["scan"])]) fails :stage_added("count")
  expect restart([manifest_of(2, ["scan", "count", "bill"])]) fails :stage_removed("bill")
  expect restart([
    manifest_of(2),
    Manifest { ..manifest_of(1), checkpoint: 2 },
  ]) fails :conflicting_manifests(2)
}

test "only the latest manifest has to fit, and its stages may be in any order" {
  latest = manifest_of(2, ["count", "scan"])
  expect restart([manifest_of(1, ["old"]), latest]).resume_from == latest
}

test "a pipeline that upgrades resumes from its old manifest, even one that repeats a partition" {
  (text, scan) = each(
    (
      `{"checkpoint":12,"positions":{"count":[],"scan":[{"partition":"depot-7","offset":1200}]}}`,
      positions("depot-7=1200"),
    ),
    (
      `{"checkpoint":12,"positions":{"count":[],"scan":[{"partition":"depot-7","offset":1200},{"partition":"depot-7","offset":900}]}}`,
      positions("depot-7=1200 depot-7=900"),
    ),
  )
  again = restart([Manifest.decode(text)], [12])
  expect again.actions == [:commit(12)]
  expect again.assignments["scan"].positions == scan
  expect again.resume_from
    == Manifest { checkpoint: 12, positions: Map.of_pairs([("count", []), ("scan", scan)]) }
}

test "a run's manifests keep the version of the one that it resumed from" {
  manifests = [Manifest { ..manifest_of(1), version: 9 }, Manifest { ..manifest_of(2), version: 4 }]
  var aligner = restart(manifests).aligner
  _ = aligner.report(:begin(0s))
  expect save_stages(edit aligner, stages, 3).version == 4
}

test "manifests that differ only in their versions conflict" {
  manifests = [manifest_of(2), Manifest { ..manifest_of(2), version: 1 }]
  expect restart(manifests) fails :conflicting_manifests(2)
}

test "a manifest whose write timed out is tried again, or has its fate settled before a restart" {
  depots = pipeline(["north", "south"])
  (twelve, thirteen) = (depot_manifest(12, "d2=900"), depot_manifest(13, "d2=900"))
  settings = Settings { timeout: 10s }

  var aligner = start(depots, settings, Stored { manifests: [twelve], checkpoints: [12] }).aligner
  _ = aligner.report(:begin(0s))
  expect save_stages(edit aligner, depots, 13, thirteen.positions) == thirteen
  expect aligner.report(:tick(1h)) == []
  expect aligner.report(:manifest_stored(13)) == [:commit(13), :delete(12)]

  // These two starts disagree, so a write mustn't land between them.
  never_lands = Stored { manifests: [twelve], checkpoints: [12, 13] }
  expect start(depots, settings, never_lands).actions == [:commit(12), :delete(13)]
  landed = Stored { ..never_lands, manifests: [twelve, thirteen] }
  expect start(depots, settings, landed).actions == [:commit(13), :delete(12)]
}
