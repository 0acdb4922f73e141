# Notes

## Open questions
- **May checkpoints overlap?** The spec says that abandoning one resumes *every* paused input, so
  only one is under way at a time, and another is refused until it's over.
- **What survives a crash?** The pipeline owns the storage, so the library hands it a *manifest* of
  each checkpoint to store. A checkpoint is complete only once its manifest is stored.
- **Does a stage that has run out of input still save?** Yes, since the spec asks for a checkpoint
  that *every* stage has saved. An input is live until it's reported as ended.
- **Can one stage restart alone?** No. After any crash, the whole pipeline goes back to the latest
  complete checkpoint.

## Rules that must always hold
1. A stage saves only after the same marker has arrived on all its live inputs.
2. Output is committed only for a checkpoint that every stage has saved, and that a restart would find.
3. Abandoning a checkpoint resumes every paused input.
4. The latest complete checkpoint is never deleted.
5. An input whose marker came early stays paused until its stage saves or the checkpoint is abandoned.
6. A restart resumes from the latest complete checkpoint, so no parcel is lost or counted twice.
