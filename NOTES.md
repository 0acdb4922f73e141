# Notes

## Open questions
None.

## Rules that must always hold
1. A stage saves only after the same marker has arrived on all its live inputs. An input whose marker
   came early stays paused until the stage saves or the checkpoint is abandoned.
2. In a run, a stage is told to save a checkpoint at most once.
3. Output is committed only for a checkpoint that every stage of its run has saved, and that a restart
   would find.
4. Abandoning a checkpoint resumes every paused input.
5. The latest complete checkpoint is never deleted, nor any other of the latest `keep`.
6. A restart resumes from the latest complete checkpoint, so no parcel is lost or counted twice. It
   never falls back to an older one, which would repeat committed output.
7. An event that names an unknown stage or input is refused, and a refused event changes nothing.
8. No manifest that a run hands out gives a stage two positions for one partition.
9. With `carry_positions` on, a partition that a stage has at the start, or in a complete checkpoint
   of the run, is in every later manifest of that run, under that stage.
10. Each snapshot and each position of the latest checkpoint goes to exactly one stage, unaltered,
    unless the plan removes that snapshot or retires that position.
11. A plan's changes never apply to a checkpoint that was taken under that plan.
12. A start never succeeds with a plan of version 0 that has changes.
13. A manifest that `encode` writes never reads back as a different one because one byte changed or it
    was cut short.
14. Every manifest that any release wrote reads back the same.
15. A run of the sample never changes a folder other than the one that it started in.
16. One changed byte in a snapshot that the sample writes never reaches the ledger.

## Other rules
- The library numbers the checkpoints, going on from the highest number in storage, or from 1.
- A stage that has run out of input still saves. An input is live until it's reported as ended.
- The timeout can't be turned off.
- A pipeline has no cycles, and at most one stream from one stage to another.
- Until every stage has saved, `SaveFailed` from any stage abandons the checkpoint, even if that stage
  wasn't yet told to save, or had reported `Saved`.
- Once every stage has saved, a checkpoint has no deadline and `SaveFailed` is refused, since its
  manifest may already be in storage.
- Only a tick enforces the deadline, so a late checkpoint that finishes before one still counts.
- A repeated marker or end of input is ignored, as is a marker of a checkpoint that's over.
- A repeated `Saved` or `ManifestStored` is ignored while its checkpoint is kept. But while it's under
  way, a second `Saved` with other positions is refused.
- `Saved` or `SaveFailed` for a deleted checkpoint is answered with another `Delete`.
- A marker or a snapshot from a stage that wasn't told to save the current checkpoint is refused, and
  so is a marker on an input that has ended.
- A restart makes every input live again, so a source that had finished ends its streams again.
- A restart compares only the stages' names, so the streams between them may change without a plan.
- Any stage may have positions, and a source needn't. Partitions' names are compared exactly, and two
  stages may use the same one.
- A `Saved` that would count as its stage's snapshot is refused as `RepeatedPartition` if it lists a
  partition twice, even at one offset, or leaves out one that's carried with different offsets. That
  names the listed one whose second mention comes first, or else the first of those left out, in the
  order that the stage had them. Every other answer to a `Saved` takes priority. A repeat is accepted
  in a stored manifest, whose restart returns both positions, and in a `Saved` for a checkpoint that's
  over. The two are carried as one if their offsets are the same. A plan moves or retires them
  together, and they don't clash with each other.

## Carrying positions
- A `Saved` for a checkpoint that never completes changes offsets, but not their order. A partition
  that's new in it goes after the others.
- A `Saved` that comes after its checkpoint was abandoned counts too, unless one from that stage was
  already accepted for that checkpoint or a later one, or an earlier run began it.

## Plans
- Of several faults, `StageAdded` names the first in the pipeline's list, and `StageRemoved` the first
  in the manifest, which from Rust is in order of name. `PositionLost` and `PartitionClash` name the
  first by stage's name, and then by partition's. Names are ordered by their UTF-8 bytes.
- An `Add` is judged against the whole plan, so it's the bad change even if the `Rename` to its stage
  comes later, or is bad too.
- A stage may be renamed to its own name, and a position moved to where it would have gone anyway.
- A `Move` doesn't stand in for an `Add`, and a stage that's removed but still in the pipeline needs one.
- Versions don't wrap, so a plan of version 0 doesn't follow a manifest of the highest version.
- A manifest that has a version other than 0, but no checksum, is refused as damaged.

## The sample pipeline
- It won't start if a numbered entry in its folder is anything but a folder of its own files, since
  it would delete that as a checkpoint. The files of both its versions count as its own. It leaves
  other names alone.
- `missing-marker` loses a marker of checkpoint 1, or in the second version, of the run's first.
- Only one run uses a folder at a time. Another is refused, and doesn't wait.
- If its folder is renamed, or a link to it is repointed, a run finishes where it started. If the
  folder is removed, the run stops with exit status 1, and doesn't create it again.
- It writes through no link inside its folder. So it won't start, or go on committing, if
  `ledger.txt` is a symbolic link or has a second hard link.
- It won't start if the ledger lacks lines that the latest checkpoint can't restore, or has more than
  that checkpoint covers. It checks their number and size, and not their text.
