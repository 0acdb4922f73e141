# Reviews

## 2027-01-08, at ef9375b
**No bug found.** Everything below was run from Rust, against the released crate.

### What I tried
- **A known answer.** 100,000 simulated runs of three sources and a counter, with late, reordered and
  failed saves, ended inputs, crashes, plans that rename, move and retire, and `carry_positions`
  switched at restarts. All 314,672 manifests matched what the sources had read and the counter had
  counted, and no kept checkpoint was deleted.
- **Odd input.** Names that are empty, hold every Unicode character or look like the checksum, the
  largest offsets, numbers, versions and times, and doubled, padded or deeply nested manifests. What
  builds of daec034 and 727a018 wrote reads back the same. README's two programs run.
- **Size.** With carrying off and on, times grew about in step from 20,000 stages to 80,000. Ten
  million partitions were carried and read back, though that start took 12 s. Memory stayed flat over
  two million checkpoints, and 1,500 threads shared one aligner under a lock.
- **The sample.** 200 folders each had 14 runs that were killed or crashed, across deploys and
  rollbacks, and each ended with its 600 parcels once. I also tried runs at the same time, a linked, a
  nested and a renamed folder, a snapshot cut at every byte, and a ledger removed or emptied in use.

### Known gaps, for the owner to decide
README.md or NOTES.md names each of these, so I don't count them as bugs. In each, I saw no warning.
1. **The sample lets a damaged snapshot overwrite committed lines.** Finish a run, change `north-199`
   to `north-198` in the checkpoint's `count` file, and run it again. It exits with 0, and the ledger,
   which was right, now has `north-198` twice and no `north-199`. A digit changed in an early line of
   the ledger goes unnoticed too. Should the sample check the text, as is done for manifests?
2. **A lost manifest looks like a first run.** With no manifests and `checkpoints: [12]`, a start
   answers `Delete(12)` and begins from nothing, so committed output would be repeated. The sample
   catches this by its ledger. Should README tell other pipelines to check as well?
3. **A plan that's edited without a new version is ignored.** From a manifest of version 1, a plan of
   version 1 with `Move(north, d2, south)` starts, and d2 stays with `north`. A `south` that now reads
   d2 has no position for it. Should that start be refused?
4. **The old pipeline starts after a swap of names,** if it has no plan, so each stage loads the
   other's state. And a manifest stored without its version has the swap applied again.
5. **By default, a quiet partition's position is still lost.** If `north` has d2=900 in 12 and lists
   nothing for 13, then 13 has no d2, and 12 is deleted. Should the default change?
6. **With carrying on, a partition handed over during a run has two positions.** If `north` has
   d2=900 and `south` lists d2=950, the manifest has both, so a restart could count parcels twice.
7. **With carrying on, an accepted `Saved` may change no offset.** `north` has d2=900. It captures 950
   for 13, which is abandoned, rewinds to 900, and lists nothing for 14. Its late `Saved` for 13 then
   lists d2=950. Back at 950, it omits d2 from 15, which says 900. A second late `Saved` for one
   checkpoint is passed over too. Both get the same answer, `Delete(13)`, as one that counts.
8. **An old manifest is unchecked.** With 1200 changed to 1000, it decodes. One that gives a partition
   two offsets hands both to the stage. Should a pipeline that has upgraded be able to refuse them?
9. **A manifest that's never reported stored stops all commits.** No tick abandons it, and every
   `Begin` is refused as `Busy`, just as it is during a healthy checkpoint.

The two open questions in NOTES.md are still the owner's. On the first, the known answer above depends
on carrying an abandoned checkpoint's offsets, so I'd keep it as built.
