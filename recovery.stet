// Works out where a pipeline resumes, from what its storage holds.

import ./faults { is_fault }
import ./manifest { Manifest, Version }
import ./plan { Plan, applying, has_changes_at_zero, has_wrong_version }
import ./protocol { Checkpoint }
import ./retention { is_ascending }
import ./topology { Topology }

// What earlier runs left in storage, in any order. Both lists are empty on the first run.
pub data Stored {
  manifests: List<Manifest> = [],
  // Each checkpoint of which anything is stored, such as a snapshot or a part of one.
  checkpoints: List<Checkpoint> = [],
}

// Why the pipeline can't resume. Going back to an older checkpoint would repeat committed output.
pub type CannotResume =
  // The latest checkpoint has two manifests that differ.
  | conflicting_manifests(Checkpoint)
  // This stage gets no snapshot from the latest checkpoint, and no plan adds it.
  | stage_added(Text)
  // The latest checkpoint has a snapshot of this stage, whose state and output would be lost.
  | stage_removed(Text)
  // The latest checkpoint has this version, which is neither the plan's nor the one before.
  | wrong_version(Version)
  // The change at this index, from 0, names something that isn't there, or goes against another.
  // Or it's the first change of a plan of version 0, which could never apply.
  | bad_change(Size)
  // The plan removes this stage, and neither moves nor retires its position in this partition.
  | position_lost(stage: Text, partition: Text)
  // This stage would get positions in this partition from two stages of the latest checkpoint.
  | partition_clash(stage: Text, partition: Text)

pub CannotResume is Shown {
  fn text(self) -> Text {
    match self {
      :conflicting_manifests(checkpoint) => "checkpoint {checkpoint} has two different manifests"
      :stage_added(stage) => "{stage} is in the pipeline, but not in its latest checkpoint"
      :stage_removed(stage) => "{stage} is in the latest checkpoint, but not in the pipeline"
      :wrong_version(version) =>
        "the plan doesn't follow the latest checkpoint's version, {version}"
      :bad_change(at) => "the plan's change at index {at} can't be made"
      :position_lost(stage, partition) => "the position of {stage} in {partition} would be lost"
      :partition_clash(stage, partition) => "{stage} would get {partition} from two stages"
    }
  }
}

// Returns the manifest of the latest complete checkpoint.
pub fn Stored.resume_point(self) -> Manifest? fails CannotResume {
  claim if succeeds { @resumes_from(result) }

  // It fails exactly when another manifest contradicts that one.
  claim if succeeds and result is some(manifest) { not @contradicts(manifest) }
  claim if fails reason {
    any manifest in @manifests {
      @resumes_from(manifest)
        and @contradicts(manifest)
        and reason == :conflicting_manifests(manifest.checkpoint)
    }
  }

  latest = try @manifests.max_by(manifest => manifest.checkpoint)
  if @manifests.any(other => other.checkpoint == latest.checkpoint and other != latest) {
    fail :conflicting_manifests(latest.checkpoint)
  }

  latest
}

pub spec fn Stored.resumes_from(self, point: Manifest?) -> Bool {
  latest = point else return @manifests.is_empty()
  @manifests.has(latest) and every other in @manifests { other.checkpoint <= latest.checkpoint }
}

pub spec fn Stored.is_usable(self, manifest: Manifest, topology: Topology) -> Bool {
  every stage: Text { manifest.positions.has(stage) == topology.has_stage(stage) }
    and not @contradicts(manifest)
}

// Whether this is a true reason not to resume from the manifest.
pub spec fn Stored.has_fault(
  self,
  reason: CannotResume,
  manifest: Manifest,
  topology: Topology,
  plan: Plan?,
) -> Bool {
  match reason {
    :conflicting_manifests(checkpoint) =>
      checkpoint == manifest.checkpoint and @contradicts(manifest)
    :wrong_version(version) => version == manifest.version and has_wrong_version(plan, version)
    :bad_change(0) if has_changes_at_zero(plan) => not has_wrong_version(plan, manifest.version)
    else => is_fault(reason, manifest, topology, applying(plan, manifest.version))
  }
}

pub spec fn Stored.contradicts(self, manifest: Manifest) -> Bool {
  any other in @manifests {
    other.checkpoint == manifest.checkpoint and other != manifest
  }
}

// Whether these checkpoints all have manifests, and leave one out only for `count` later ones.
pub spec fn Stored.are_latest(self, kept: [Checkpoint], count: Int) -> Bool {
  every checkpoint in kept { @has_manifest(checkpoint) } and every manifest in @manifests {
    kept.has(manifest.checkpoint)
      or (kept.size == count and every later in kept { later > manifest.checkpoint })
  }
}

pub spec fn Stored.has(self, checkpoint: Checkpoint) -> Bool {
  @checkpoints.has(checkpoint) or @has_manifest(checkpoint)
}

pub spec fn Stored.has_manifest(self, checkpoint: Checkpoint) -> Bool {
  any manifest in @manifests { manifest.checkpoint == checkpoint }
}

// Returns the checkpoints that have a manifest, oldest first.
pub fn Stored.complete(self) -> List<Checkpoint> {
  claim is_ascending(result)
  claim every checkpoint: Checkpoint { result.has(checkpoint) == @has_manifest(checkpoint) }
  claim result.is_empty() == @manifests.is_empty()
  claim if result.last() is some(latest) {
    @manifests.any(manifest => manifest.checkpoint == latest)
      and @manifests.all(manifest => manifest.checkpoint <= latest)
  }

  ascending(@manifests.map(manifest => manifest.checkpoint))
}

// Returns every checkpoint in storage, oldest first.
pub fn Stored.all(self) -> List<Checkpoint> {
  claim every checkpoint: Checkpoint { result.has(checkpoint) == @has(checkpoint) }
  claim if result.last() is some(last) {
    every checkpoint in result { checkpoint <= last }
  }

  ascending(@checkpoints + @complete())
}

fn ascending(checkpoints: [Checkpoint]) -> List<Checkpoint> {
  claim is_ascending(result)
  claim every checkpoint: Checkpoint { result.has(checkpoint) == checkpoints.has(checkpoint) }

  Set.of(checkpoints).keys().sorted()
}
