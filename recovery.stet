// Works out where a pipeline resumes, from what its storage holds.

import ./faults { CannotResume, is_handover_fault, is_version_fault }
import ./manifest { Manifest }
import ./plan { Plan, applying }
import ./protocol { Checkpoint }
import ./retention { is_ascending }
import ./topology { Topology }

// What earlier runs left in storage, in any order. Both lists are empty on the first run.
pub data Stored {
  manifests: List<Manifest> = [],
  // Each checkpoint of which anything is stored, such as a snapshot or a part of one.
  checkpoints: List<Checkpoint> = [],
}

// Returns the manifest of the latest complete checkpoint.
pub fn Stored.resume_point(self) -> Manifest? fails CannotResume {
  claim if succeeds { @resumes_from(result) }

  // It fails exactly when another manifest contradicts that one.
  claim if succeeds and result is some(manifest) { not @contradicts(manifest) }
  claim if fails reason {
    any manifest in @manifests {
      @resumes_from(manifest)
        and @contradicts(manifest)
        and reason == :conflicting_manifests(manifest.checkpoint)
    }
  }

  latest = try @manifests.max_by(manifest => manifest.checkpoint)
  if @manifests.any(other => other.checkpoint == latest.checkpoint and other != latest) {
    fail :conflicting_manifests(latest.checkpoint)
  }

  latest
}

pub spec fn Stored.resumes_from(self, point: Manifest?) -> Bool {
  latest = point else return @manifests.is_empty()
  @manifests.has(latest) and every other in @manifests { other.checkpoint <= latest.checkpoint }
}

pub spec fn Stored.is_usable_without_plan(self, manifest: Manifest, topology: Topology) -> Bool {
  every stage: Text { manifest.positions.has(stage) == topology.has_stage(stage) }
    and not @contradicts(manifest)
}

// Whether this is a true reason not to resume from the manifest. It may lie in the storage, in the
// plan's version, or in the handover from the manifest's stages to the pipeline's.
pub spec fn Stored.is_reason_to_refuse(
  self,
  reason: CannotResume,
  manifest: Manifest,
  topology: Topology,
  plan: Plan?,
) -> Bool {
  (reason == :conflicting_manifests(manifest.checkpoint) and @contradicts(manifest))
    or is_version_fault(reason, plan, manifest.version)
    or is_handover_fault(reason, manifest, topology, applying(plan, manifest.version))
}

pub spec fn Stored.contradicts(self, manifest: Manifest) -> Bool {
  any other in @manifests {
    other.checkpoint == manifest.checkpoint and other != manifest
  }
}

// Whether these checkpoints all have manifests, and leave one out only for `count` later ones.
pub spec fn Stored.are_latest(self, kept: [Checkpoint], count: Int) -> Bool {
  every checkpoint in kept { @has_manifest(checkpoint) } and every manifest in @manifests {
    kept.has(manifest.checkpoint)
      or (kept.size == count and every later in kept { later > manifest.checkpoint })
  }
}

pub spec fn Stored.has(self, checkpoint: Checkpoint) -> Bool {
  @checkpoints.has(checkpoint) or @has_manifest(checkpoint)
}

pub spec fn Stored.has_manifest(self, checkpoint: Checkpoint) -> Bool {
  any manifest in @manifests { manifest.checkpoint == checkpoint }
}

// Returns the checkpoints that have a manifest, oldest first.
pub fn Stored.complete(self) -> List<Checkpoint> {
  claim is_ascending(result)
  claim every checkpoint: Checkpoint { result.has(checkpoint) == @has_manifest(checkpoint) }
  claim result.is_empty() == @manifests.is_empty()
  claim if result.last() is some(latest) {
    @manifests.any(manifest => manifest.checkpoint == latest)
      and @manifests.all(manifest => manifest.checkpoint <= latest)
  }

  ascending(@manifests.map(manifest => manifest.checkpoint))
}

// Returns every checkpoint in storage, oldest first.
pub fn Stored.all(self) -> List<Checkpoint> {
  claim every checkpoint: Checkpoint { result.has(checkpoint) == @has(checkpoint) }
  claim if result.last() is some(last) {
    every checkpoint in result { checkpoint <= last }
  }

  ascending(@checkpoints + @complete())
}

fn ascending(checkpoints: [Checkpoint]) -> List<Checkpoint> {
  claim is_ascending(result)
  claim every checkpoint: Checkpoint { result.has(checkpoint) == checkpoints.has(checkpoint) }

  Set.of(checkpoints).keys().sorted()
}
