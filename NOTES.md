# Notes

## Open questions
None.

## Rules that must always hold
1. A stage saves only after the same marker has arrived on all its live inputs. An input whose marker
   came early stays paused until the stage saves or the checkpoint is abandoned.
2. In a run, a stage is told to save a checkpoint at most once.
3. Output is committed only for a checkpoint that every stage of its run has saved, and that a restart
   would find.
4. Abandoning a checkpoint resumes every paused input.
5. The latest complete checkpoint is never deleted, nor any other of the latest `keep`.
6. A restart resumes from the latest complete checkpoint, so no parcel is lost or counted twice. It
   never falls back to an older one, which would repeat committed output.
7. An event that names an unknown stage or input is refused, and a refused event changes nothing.
8. No manifest that a run hands out gives a stage two positions for one partition.
9. With `carry_positions` on, a partition that a stage has at the start, or in a complete checkpoint
   of the run, is in every later manifest of that run, under that stage.
10. Each snapshot and each position of the latest checkpoint goes to exactly one stage, unaltered,
    unless the plan removes that snapshot or retires that position.
11. A plan's changes never apply to a checkpoint that was taken under that plan.
12. A start never succeeds with a plan of version 0 that has changes.
13. A manifest that `encode` writes never reads back as a different one because one byte changed or it
    was cut short.
14. Every manifest that any release wrote reads back the same.
15. A run of the sample never changes a folder other than the one that it started in.
16. One changed byte in a snapshot that the sample writes never reaches the ledger.

## Other rules
- The library numbers the checkpoints, going on from the highest number in storage, or from 1.
- A stage that has run out of input still saves.
- The timeout can't be turned off.
- A pipeline has no cycles, and at most one stream from one stage to another.
- `SaveFailed` abandons a checkpoint even if its stage wasn't yet told to save, or had reported `Saved`.
- Once every stage has saved, a checkpoint has no deadline and `SaveFailed` is refused, since its
  manifest may already be in storage.
- Only a tick enforces the deadline, so a late checkpoint that finishes before one still counts.
- A repeated marker or end of input is ignored, as is a marker of a checkpoint that's over.
- A repeated `Saved` or `ManifestStored` is ignored while its checkpoint is kept. But while it's under
  way, a second `Saved` with other positions is refused.
- A marker or a snapshot from a stage that wasn't told to save the current checkpoint is refused, and
  so is a marker on an input that has ended.
- A restart makes every input live again, so a source that had finished ends its streams again.
- The streams between the stages may change at a restart, without a plan.
- Any stage may have positions, and a source needn't. Partitions' names are compared exactly, and two
  stages may use the same one.

## Repeated partitions
A `Saved` that would count as its stage's snapshot is refused as `RepeatedPartition` if it lists a
partition twice, even at one offset, or leaves out one that's carried with different offsets. That
names the listed one whose second mention comes first, or else the first of those left out, in the
order that the stage had them. Every other answer to a `Saved` takes priority.

A repeat is accepted in a stored manifest, whose restart returns both positions, and in a `Saved` for
a checkpoint that's over. The two are carried as one if their offsets are the same. A plan moves or
retires them together, and they don't clash with each other.

## Carrying positions
- A stage's positions in a manifest are those that it lists, in that order, followed by those that it
  left out, in their earlier order.
- A listed offset is taken even if it's lower than before, and a second `Saved` is compared with the
  first as they were listed.
- A `Saved` for a checkpoint that never completes changes offsets, but not their order. A partition
  that's new in it goes after the others.

## Starts and plans
- An assignment lists its snapshots in order of name, and its positions by their old stage's name and
  then as stored.
- A start's refusals come in this order: a bad pipeline, `ConflictingManifests`, `WrongVersion`,
  `BadChange`, `StageAdded`, `StageRemoved`, `PositionLost` and `PartitionClash`.
- `BadChange` gives the index of the first change that names a stage or partition that isn't there,
  decides what an earlier one did, or adds a stage that gets a snapshot. It's 0 for a plan of version
  0 that has any change, even when there's no manifest.
- Of several faults, `StageAdded` names the first in the pipeline's list, and `StageRemoved` the first
  in the manifest, which from Rust is in order of name. `PositionLost` and `PartitionClash` name the
  first by stage's name, and then by partition's. Names are ordered by their UTF-8 bytes.
- An `Add` is judged against the whole plan, so it's the bad change even if the `Rename` to its stage
  comes later, or is bad too.
- A stage may be renamed to its own name, and a position moved to where it would have gone anyway.
- A `Move` doesn't stand in for an `Add`, and a stage that's removed but still in the pipeline needs one.
- Versions don't wrap, so a plan of version 0 doesn't follow a manifest of the highest version.

## The stored manifest
- `encode` writes one line, `{"manifest":BODY,"crc32":"6d22db77"}`. The checksum is zlib's CRC-32 of
  BODY's exact bytes, in eight lowercase hex digits. `decode` ignores whitespace after the line.
- BODY is like `{"checkpoint":12,"positions":{"count":[],"scan":[{"partition":"depot-7","offset":1200}]}}`.
  A version other than 0 follows the checkpoint, as in `"checkpoint":13,"version":1`.
- The releases from before checksums wrote just BODY. That's refused as damaged if it has a version
  other than 0.

## The sample pipeline
- It won't start if a numbered entry in its folder is anything but a folder of its own files, since
  it would delete that as a checkpoint. The files of both its versions count as its own. It leaves
  other names alone.
- Its counter's snapshot begins with a size and a CRC-32. A start from one that doesn't match says
  that it's damaged, exits with 1 and changes nothing.
- Either version takes any of the faults. `missing-marker` loses a marker of checkpoint 1, or in the
  second version, of the run's first.
- Only one run uses a folder at a time. Another is refused, and doesn't wait.
- If its folder is renamed, or a link to it is repointed, a run finishes where it started. If the
  folder is removed, the run stops with exit status 1, and doesn't create it again.
- It writes through no link inside its folder. So it won't start, or go on committing, if
  `ledger.txt` is a symbolic link or has a second hard link.
- It won't start if the ledger lacks lines that the latest checkpoint can't restore, or has more than
  that checkpoint covers. It checks their number and size, and not their text.
