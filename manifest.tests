const sample = `{"checkpoint":7,"positions":{"scan":[{"partition":"a","offset":18446744073709551615}],"count":[]}}`

const twelve = Manifest {
  checkpoint: 12,
  positions: Map.of_pairs([
    ("count", []),
    ("scan", [Position { partition: "depot-7", offset: 1200 }]),
  ]),
}

// The checksum here was worked out by zlib.
test "the stored form stays as it is" {
  expect twelve.encode()
    == `{"manifest":{"checkpoint":12,"positions":{"count":[],"scan":[{"partition":"depot-7","offset":1200}]}},"crc32":"6d22db77"}`
}

test "the form from before checksums still reads back" {
  manifest = Manifest.decode(sample)
  expect manifest.checkpoint == 7
  expect manifest.positions["scan"] == [Position { partition: "a", offset: u64.max_value() }]
  expect json.encode(manifest) == sample
}

test "any manifest in the form from before checksums reads back the same" (manifest: Manifest) {
  earlier = Manifest { ..manifest, version: 0 }
  expect Manifest.decode(json.encode(earlier)) == earlier
}

test "the manifests that are already stored are version 0" {
  body = `{"checkpoint":12,"positions":{"count":[],"scan":[{"partition":"depot-7","offset":1200}]}}`
  text = each(body, "\{\"manifest\":{body},\"crc32\":\"6d22db77\"}")
  expect Manifest.decode(text) == Manifest { ..twelve, version: 0 }
}

// The checksum here was worked out by zlib too.
test "a version is stored under the checksum" {
  manifest = Manifest { ..twelve, version: 1 }
  text = manifest.encode()
  expect text
    == `{"manifest":{"checkpoint":12,"version":1,"positions":{"count":[],"scan":[{"partition":"depot-7","offset":1200}]}},"crc32":"e26ea628"}`
  expect Manifest.decode(text) == manifest
  expect Manifest.decode(text.replace(`"version":1`, `"version":0`)) fails DamagedManifest { .. }
  expect Manifest.decode(text.replace(`"version":1,`, "")) fails DamagedManifest { .. }
}

test "a version without a checksum is refused" {
  manifest = Manifest { ..twelve, version: each(1, u64.max_value()) }
  expect Manifest.decode(json.encode(manifest)) fails DamagedManifest { .. }
}

test "no name makes one form pass for the other" {
  name = each("manifest", "crc32", opening, checksum_label, twelve.encode())
  is_source = each(false, true)
  for padding in 0..closing_size {
    tail = name + "0".repeat(padding)
    positions: List<Position> = if is_source {
      [Position { partition: tail, offset: 0 }]
    } else {
      []
    }

    manifest = Manifest { checkpoint: 1, positions: Map.of_pairs([(tail, positions)]) }
    expect Manifest.decode(json.encode(manifest)) == manifest
    expect_every_cut_refused(manifest.encode())
  }
}

test "a manifest that was stored as a line reads back" {
  ending = each("\n", "\r\n")
  expect Manifest.decode("{each(twelve.encode(), json.encode(twelve))}{ending}") == twelve
}

test "a manifest reads back the same" (manifest: Manifest) {
  expect Manifest.decode(manifest.encode()) == manifest
}

test "a manifest that was cut short is refused" {
  expect Manifest.decode(sample[..each(0..sample.size)]) fails DamagedManifest { .. }
}

test "a manifest is refused if a position is missing, impossible or ambiguous" {
  text = each(
    `{"checkpoint":7}`,
    `{"checkpoint":7,"positions":{"scan":null}}`,
    `{"checkpoint":7,"positions":{"scan":[{"partition":"a"}]}}`,
    `{"checkpoint":7,"positions":{"scan":[{"partition":"a","offset":-1}]}}`,
    `{"checkpoint":7,"positions":{"scan":[{"partition":"a","offset":1}],"scan":[]}}`,
  )
  expect Manifest.decode(text) fails DamagedManifest { .. }
  expect Manifest.decode("{opening}{text}{closing(text)}") fails DamagedManifest { .. }
}

test "a manifest is refused if storage has changed a digit" {
  (written, altered) = each((":1200", ":1000"), (":12,", ":13,"), ("depot-7", "depot-6"))
  expect Manifest.decode(twelve.encode()) == twelve
  expect Manifest.decode(twelve.encode().replace(written, altered)) fails DamagedManifest { .. }
}

fn expect_every_cut_refused(written: [u8]) {
  for size in 0..written.size {
    expect Manifest.decode(written[..size]) fails DamagedManifest { .. }
  }
}

test "a manifest is refused with any other value in any byte, and at any shorter length" {
  written = twelve.encode().into_bytes()
  expect_every_cut_refused(written)
  for at in 0..written.size {
    var stored = copy written
    for byte in u8(0)..=255 {
      stored[at] = byte
      if byte != written[at] { expect Manifest.decode(stored) fails DamagedManifest { .. } }
    }
  }
}

test "any manifest is refused if it's cut short" (manifest: Manifest) {
  expect_every_cut_refused(manifest.encode())
}

test "damage in many places never gives another manifest" (changes: List<(u16, u8)>) {
  var stored = twelve.encode().into_bytes()
  for (at, byte) in changes { stored[Int(at) % stored.size] = byte }
  expect (Manifest.decode(stored) catch DamagedManifest(_) { twelve }) == twelve
}
