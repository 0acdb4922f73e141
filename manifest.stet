// The record of a checkpoint that every stage has saved.

import codec
import crc
import json { Json }
import ./protocol { Checkpoint }

// Where a stage will go on reading something outside the pipeline, such as a log or a file.
pub data Position { partition: Text, offset: u64 }

pub spec fn has_distinct_partitions(positions: [Position]) -> Bool {
  opaque
  every i in 0..positions.size {
    every j in 0..i { positions[i].partition != positions[j].partition }
  }
}

// The index of the first position whose partition an earlier one has too.
pub spec fn first_repeat(positions: [Position]) -> Int? {
  opaque
  range_list(0, positions.size)
    .find_where(at => positions[..at].any(earlier => earlier.partition == positions[at].partition))
}

// Finds that index in one pass, since a stage may have very many partitions.
pub fn find_repeat(positions: [Position]) -> Int? {
  claim result == first_repeat(positions)
  claim (result is none) == has_distinct_partitions(positions)

  var seen = Set<Str>()
  seen.reserve(positions.size)
  for at, position in positions {
    invariant every name: Text {
      seen.has(name) == positions[..at].any(earlier => earlier.partition == name)
    }

    invariant has_distinct_partitions(positions[..at])

    if not seen.add(position.partition) { return at }
  }

  none
}

// Numbers the plans of a pipeline, so that none applies twice.
pub type Version = u64

pub data Manifest {
  checkpoint: Checkpoint,
  // The version of the plan that the checkpoint was taken under. Store it with the rest, or a
  // restart may apply that plan again.
  version: Version = 0,
  // Every stage, with the positions that it listed when it saved. With `carry_positions`, those
  // are followed by the ones that it had and left out.
  positions: Map<Text, List<Position>>,
}

pub spec fn Manifest.has_position(self, stage: Str, partition: Str) -> Bool {
  @positions.get(stage) is some(positions)
    and positions.any(position => position.partition == partition)
}

// Version 0 is left out, so that a pipeline with no plan can go back to a release that has
// checksums but no plans, which would refuse the field.
Manifest is Json {
  is_saved = true
  omits_defaults = true
}

pub data DamagedManifest { detail: Text }

pub DamagedManifest is Shown {
  fn text(self) -> Text { "the manifest is damaged: {@detail}" }
}

// The stored form is {"manifest":BODY,"crc32":"89abcdef"}. The releases from before checksums
// stored just the body.
const opening = `{"manifest":`
const checksum_label = `,"crc32":"`
const closing_size = closing("").size

// Writes the manifest as JSON with a checksum, for a pipeline that has no format of its own.
export fn Manifest.encode(self) -> Text {
  body = json.encode(self)
  "{opening}{body}{closing(body)}"
}

// Reads what `encode` wrote in any release, even one from before checksums. Don't skip a damaged
// manifest, since its output may be committed.
export fn Manifest.decode(bytes: [u8]) -> Manifest fails DamagedManifest {
  text = bytes.trim_end()  // A pipeline may have stored it as a line.
  if has_checksum(text) { return parse(checked_body(text)) }

  // No release wrote a version without a checksum, and a wrong one could apply a plan twice.
  manifest = parse(bytes)
  if manifest.version != 0 {
    fail DamagedManifest { detail: "its version has no checksum" }
  }

  manifest
}

fn parse(body: [u8]) -> Manifest fails DamagedManifest {
  json.decode_strict<Manifest>(body) catch error { fail DamagedManifest { detail: "{error}" } }
}

// Either end is enough, so that a changed byte can't make a new manifest pass for an old one.
fn has_checksum(text: [u8]) -> Bool {
  text.starts_with(opening) or text.last_items(closing_size).starts_with(checksum_label)
}

// The checksum covers the stored bytes, and not the parsed value. A CRC is certain to catch one
// changed byte, but that byte could change the value in many.
fn checked_body(text: [u8]) -> [u8] fails DamagedManifest {
  if text.slice(opening.size, text.size - closing_size) is some(body)
      and text.starts_with(opening)
      and text.ends_with(closing(body)) {
    return body
  }

  fail DamagedManifest { detail: "it doesn't match its checksum" }
}

fn closing(body: [u8]) -> Text {
  "{checksum_label}{codec.hex(crc.crc32(0, body).be_bytes())}\"}"
}

// Whatever manifest is stored, a restart reads the same checkpoint, version and positions from it.
pub proof fn reads_back(manifest: Manifest) { claim Manifest.decode(manifest.encode()) == manifest }

// If storage changes any one byte of a manifest, a restart doesn't believe it.
pub proof fn refuses_changed_byte(manifest: Manifest, stored: [u8], at: Size) {
  claim if differs_only_at(stored, manifest.encode(), at) { Manifest.decode(stored) fails }

  if differs_only_at(stored, manifest.encode(), at) {
    checksum_shows_change(json.encode(manifest), stored, at)
  }
}

proof fn checksum_shows_change(body: [u8], stored: [u8], at: Size) {
  require differs_only_at(stored, opening.bytes + body + closing(body).bytes, at)
  claim has_checksum(stored.trim_end())
  claim checked_body(stored.trim_end()) fails

  within = at - opening.size
  if 0 <= within < body.size {
    crc.crc32_shows_change(0, body, within, stored[at])
    prove stored[opening.size..opening.size + body.size] == body.with_item_at(within, stored[at])
  }
}

spec fn differs_only_at(stored: [u8], written: [u8], at: Int) -> Bool {
  0 <= at < stored.size
    and stored.size == written.size
    and every i in 0..stored.size { (stored[i] != written[i]) == (i == at) }
}
