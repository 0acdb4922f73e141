# Reviews

## 2027-01-08, at ef9375b
**No bug found.** Everything below was run from Rust, against the released crate.

### What I tried
- **A known answer.** 100,000 simulated runs of three sources and a counter, with late, reordered and
  failed saves, ended inputs, crashes, plans that rename, move and retire, and `carry_positions`
  switched at restarts. All 314,672 manifests matched what the sources had read and the counter had
  counted, and no kept checkpoint was deleted.
- **Odd input.** Names that are empty, hold every Unicode character or look like the checksum, the
  largest offsets, numbers, versions and times, and doubled, padded or deeply nested manifests. What
  builds of daec034 and 727a018 wrote reads back the same. README's two programs run.
- **Size.** With carrying off and on, times grew about in step from 20,000 stages to 80,000. Ten
  million partitions were carried and read back, though that start took 12 s. Memory stayed flat over
  two million checkpoints, and 1,500 threads shared one aligner under a lock.
- **The sample.** 200 folders each had 14 runs that were killed or crashed, across deploys and
  rollbacks, and each ended with its 600 parcels once. I also tried runs at the same time, a linked, a
  nested and a renamed folder, a snapshot cut at every byte, and a ledger removed or emptied in use.

### Known gaps, for the owner to decide
README.md or NOTES.md names each of these, so I don't count them as bugs. In each, I saw no warning.
1. **The sample lets a damaged snapshot overwrite committed lines.** Finish a run, change `north-199`
   to `north-198` in the checkpoint's `count` file, and run it again. It exits with 0, and the ledger,
   which was right, now has `north-198` twice and no `north-199`. A digit changed in an early line of
   the ledger goes unnoticed too. Should the sample check the text, as is done for manifests?
2. **A lost manifest looks like a first run.** With no manifests and `checkpoints: [12]`, a start
   answers `Delete(12)` and begins from nothing, so committed output would be repeated. The sample
   catches this by its ledger. Should README tell other pipelines to check as well?
3. **A plan that's edited without a new version is ignored.** From a manifest of version 1, a plan of
   version 1 with `Move(north, d2, south)` starts, and d2 stays with `north`. A `south` that now reads
   d2 has no position for it. Should that start be refused?
4. **The old pipeline starts after a swap of names,** if it has no plan, so each stage loads the
   other's state. And a manifest stored without its version has the swap applied again.
5. **By default, a quiet partition's position is still lost.** If `north` has d2=900 in 12 and lists
   nothing for 13, then 13 has no d2, and 12 is deleted. Should the default change?
6. **With carrying on, a partition handed over during a run has two positions.** If `north` has
   d2=900 and `south` lists d2=950, the manifest has both, so a restart could count parcels twice.
7. **With carrying on, an accepted `Saved` may change no offset.** `north` has d2=900. It captures 950
   for 13, which is abandoned, rewinds to 900, and lists nothing for 14. Its late `Saved` for 13 then
   lists d2=950. Back at 950, it omits d2 from 15, which says 900. A second late `Saved` for one
   checkpoint is passed over too. Both get the same answer, `Delete(13)`, as one that counts.
8. **An old manifest is unchecked.** With 1200 changed to 1000, it decodes. One that gives a partition
   two offsets hands both to the stage. Should a pipeline that has upgraded be able to refuse them?
9. **A manifest that's never reported stored stops all commits.** No tick abandons it, and every
   `Begin` is refused as `Busy`, just as it is during a healthy checkpoint.

The two open questions in NOTES.md are still the owner's. On the first, the known answer above depends
on carrying an abandoned checkpoint's offsets, so I'd keep it as built.

## 2027-01-08, a second review, at 68ec4bd
**Two bugs, both in the sample. None found in the library.** I used the released crate, from Rust.

### Bugs
1. **A run whose folder is replaced overwrites another run's committed ledger, and exits with 0.**

       parcels demo missing-marker &    # The fault only keeps this run going for 3 s.
       sleep 1; rm -r demo
       parcels demo --second-version    # Exits with 0, and the ledger has its 600 parcels once.
       wait

   - **Right answer:** the 600 committed lines stay, or one of the runs is refused. NOTES.md says that
     only one run uses a folder at a time, and that no parcel is lost or counted twice.
   - **What it did,** five times out of five: the first run went on in the new folder, and also exited
     with 0. The ledger was left with 583 lines, one of them a fragment such as `39`. About 139 parcels
     were missing, and 121 were there twice. The second run's only checkpoint was gone too, and the next
     start failed with "ledger.txt doesn't match the latest checkpoint".
   - The ledger is damaged in the same way if the run's folder is a link that's pointed at a finished
     folder during the run, as by `ln -sfn green current`.
2. **A folder whose name isn't UTF-8 makes the sample panic.** This is minor, and nothing is lost.
   - **Input:** `parcels "$(printf 'd\351p\364t')"`, which is "dépôt" in Latin-1.
   - **Right answer:** it runs, as `parcels .` does inside that folder, or says that it can't use the name.
   - **What it did:** it printed "panicked at …: called `Result::unwrap()` on an `Err` value", and
     exited with 1.

### What else I tried
- **Deep pipelines with a known answer.** 60,000 random ones of up to ten stages, listed in any order,
  with diamonds, ended inputs, repeated reports, and snapshots that landed after a restart, with numbers
  recorded as README says. All 1.26 million manifests matched every stage's snapshot, and none got stuck.
- **A failing disk.** 578 runs of the sample had a chosen system call fail, stall or kill the run, half
  of them during a deploy. The next run always finished with each parcel once, and no committed line changed.
- **The cost of things going wrong.** Cycles, abandoning, late reports, ended inputs, ticks and tied
  manifests grew about in step from 50,000 to 200,000. Memory stayed flat over 300,000 starts, 2.5 million
  refused calls and 60,000 short-lived threads. Three million mangled old manifests caused no panic.
- **Earlier releases.** With carrying off, five million random events got the same answers and stored
  text as at 29742b3 and 727a018. Against 29742b3, a checkpoint ran under 0.4% more instructions, though
  it took 4 to 14% longer by this machine's noisy clock.

### More known gaps, for the owner to decide
README.md, NOTES.md or the crate's own documentation names each of these, so I don't count them as bugs.

10. **A manifest that lands after a restart gets the last usable checkpoint deleted.** Storing 13's
    manifest times out, so the pipeline restarts, and is told `Delete(13)`. The write then lands. Another
    restart answers `Commit(13)`, `Delete(12)`, though 13's snapshots are gone. README has background
    writes end first, but its only reason is reused numbers, and recording the numbers doesn't help
    here. Should it say so?
11. **A `Saved` from the run before is believed if its number is reused.** The old run's d2=950 for 13
    was accepted, the new run's d2=910 was refused as `AlreadySaved`, and 13 was committed with 950.
12. **A plan of version 0 has its changes ignored without a word.** With a swap of `north` and `south`,
    it starts, and each keeps its own state. Such changes can never apply. Should they be refused?
13. **On a thread with a very small stack, `report` returns an error but the event takes effect.** With
    32 to 44 KiB, it's `Error::Call`, of kind `AnswerLost`. Repeating the last `Saved` then brings no
    manifest, and there's no deadline, so commits stop. 64 KiB was enough. Should README say to restart?
14. **With carrying on, finished partitions pile up.** A source that read a new file for each checkpoint
    had all 10,000 in its last manifest, of 369 KB.
15. **A clock that goes back prolongs a pause.** Set back an hour, a 30 s timeout took an hour and 30 s.
