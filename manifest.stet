// The record of a checkpoint that every stage has saved.

import json { Json }
import ./protocol { Checkpoint }

// Where a stage will go on reading something outside the pipeline, such as a log or a file.
pub data Position { partition: Text, offset: u64 }

pub data Manifest {
  checkpoint: Checkpoint,
  // Every stage, with the positions that it reported when it saved.
  positions: Map<Text, List<Position>>,
}

Manifest is Json { is_saved = true }

pub data DamagedManifest { detail: Text }

pub DamagedManifest is Shown {
  fn text(self) -> Text { "the manifest is damaged: {@detail}" }
}

// Writes the manifest as JSON, for a pipeline that has no format of its own.
export fn Manifest.encode(self) -> Text { json.encode(self) }

// Reads what `encode` wrote. Don't skip a damaged manifest, since its output may be committed.
export fn Manifest.decode(bytes: [u8]) -> Manifest fails DamagedManifest {
  json.decode_strict<Manifest>(bytes) catch error { fail DamagedManifest { detail: "{error}" } }
}

// Whatever manifest is stored, a restart reads the same checkpoint and positions from it.
pub proof fn reads_back(manifest: Manifest) { claim Manifest.decode(manifest.encode()) == manifest }

// If storage changes any one byte of a manifest, a restart doesn't believe it.
pub proof fn refuses_changed_byte(manifest: Manifest, stored: [u8], at: Size) {
  claim if differs_only_at(stored, manifest.encode(), at) { Manifest.decode(stored) fails }
}

spec fn differs_only_at(stored: [u8], written: [u8], at: Int) -> Bool {
  0 <= at < stored.size
    and stored.size == written.size
    and every i in 0..stored.size { (stored[i] != written[i]) == (i == at) }
}
