# Stream Checkpoint Aligner

When a stream pipeline restarts after a crash, its stages may each resume from a different moment, so
that some records are lost and others are counted twice. This Rust library gives them one consistent
place to resume. It tells the stages when to pause inputs, save state and release output.

Your pipeline reports what happens, and carries out the actions that come back. It keeps the records,
threads, storage and clock. The library is written in Stet, and does no I/O.

## How it works
A pipeline is made of *stages*, which send each other records through streams. A *source* is a stage
that reads from outside, such as from a log. Its *positions* give the offset that it has reached in
each partition of that log.

- A **checkpoint** is a numbered place from which the whole pipeline can resume.
- A **marker** carries that number through the streams, behind the last record that the checkpoint
  covers. A stage pauses each input whose marker has come, until it has come on all of them.
- A **snapshot** is what the stage then saves. It has the stage's state, and the output that the
  stage is still holding back.
- A **manifest** records that every stage has saved, and lists their positions. Once it's stored, the
  checkpoint is complete, so its output is released, or *committed*, and older ones are deleted.
  The `keep` setting, which is 1 by default, says how many stay.

A checkpoint that takes too long is abandoned. A restart resumes from the latest complete one.

## Taking a checkpoint and restarting
Build the crate, and add `stet_aligner = { path = "…/dist/rust" }` to your dependencies:

```sh
stet release --lib rust aligner.stet -o dist/rust
```

This program takes one checkpoint of two stages, and restarts from it:

```rust
use std::time::{Duration, Instant};
use stet_aligner::{start, Action, Event, Input, Manifest, Position, Settings, Stage, Stored};

fn main() -> Result<(), Box<dyn std::error::Error>> {
    let stages = [
        Stage { name: "scan".into(), inputs: vec![] },
        Stage { name: "count".into(), inputs: vec!["scan".into()] },
    ];
    let settings = Settings::with_defaults(Duration::from_secs(30).into());
    let mut aligner = start(&stages, &settings, &Stored::default())?.aligner;
    let clock = Instant::now();

    // The source saves first, and sends the marker on.
    let actions = aligner.report(&Event::Begin { now: clock.elapsed().into() })?;
    assert_eq!(actions, [Action::Save { stage: "scan".into(), checkpoint: 1 }]);
    let positions = vec![Position { partition: "depot-7".into(), offset: 1200 }];
    aligner.report(&Event::Saved { stage: "scan".into(), checkpoint: 1, positions })?;

    // The counter saves when the marker reaches it.
    let input = Input { stage: "count".into(), from: "scan".into() };
    let actions = aligner.report(&Event::MarkerArrived { input, checkpoint: 1 })?;
    assert_eq!(actions, [Action::Save { stage: "count".into(), checkpoint: 1 }]);

    // The last snapshot brings the manifest, and storing that lets the output go.
    let saved = Event::Saved { stage: "count".into(), checkpoint: 1, positions: vec![] };
    let [Action::StoreManifest(manifest)] = &aligner.report(&saved)?[..] else { unreachable!() };
    let file = manifest.encode()?; // A real pipeline stores this durably before it goes on.
    assert_eq!(aligner.report(&Event::ManifestStored(1))?, [Action::Commit(1)]);

    // After a crash, say what storage holds. The commit comes again, in case it was cut short.
    let manifests = vec![Manifest::decode(file.as_bytes())?];
    let restart = start(&stages, &settings, &Stored { manifests, checkpoints: vec![1] })?;
    assert_eq!(restart.assignments["scan"].positions[0].offset, 1200);
    assert_eq!(restart.actions, [Action::Commit(1)]);
    Ok(())
}
```

## A pipeline to try
In [the sample](hosts/rust/src/main.rs), two depots and a counter run on threads, and write 400
parcels to a ledger. With the crate built and Rust 1.89 or later, crash it and then let it finish:

```sh
cargo run --manifest-path hosts/rust/Cargo.toml -- tmp/demo crash-before-commit
cargo run --manifest-path hosts/rust/Cargo.toml -- tmp/demo
tail -3 tmp/demo/ledger.txt
```

Its second version adds the depot `east`, and renames `count` to `tally`. Deploy it in the same
folder, and the ledger goes on to 600:

```sh
cargo run --manifest-path hosts/rust/Cargo.toml -- tmp/demo --second-version
```

## What a pipeline must do
It reports these events:

| Event | When to report it |
|-|-|
| `Begin` | You want a checkpoint. It's refused as `Busy` while another is under way. |
| `Tick` | Report it regularly, or at `aligner.deadline()`, so that a slow checkpoint is abandoned. |
| `MarkerArrived` | A stage has read a marker. It acts on the answer before it reads that input again. |
| `InputEnded` | A stage has handled the last record of an input. |
| `Saved`, `SaveFailed` | A snapshot is durable, or won't be. A `Saved` that lists a partition twice is refused as `RepeatedPartition`, and can be reported again. |
| `ManifestStored` | The manifest is durable. |

It carries out these actions:

| Action | What to do |
|-|-|
| `Pause`, `Resume` | Stop reading that input, or start again. |
| `Save` | Before the stage's next record, capture its state, positions and uncommitted output, and send the marker on each open output. The writing can go on in the background. |
| `StoreManifest` | Store it atomically, and try again if that fails. |
| `Commit` | Release all output from before that marker, in a way that's safe to repeat. |
| `Abandoned` | Log the reason, and keep holding the output for a later commit. |
| `Delete` | Remove that checkpoint's manifest and then its snapshots, if they exist. |

While it runs:
- **Keep things in order.** Streams must keep their order and lose nothing. Each stage, and the
  storage, must get its actions in order, so report and deliver under one lock, as
  [hub.rs](hosts/rust/src/hub.rs) does.
- **Use a clock that never goes back,** such as `Instant`, or pauses can outlast the timeout.
- **Store the text from `encode` as it is.** It has a checksum, so its JSON mustn't be reformatted. A
  format of your own has to guard against damage itself, and has to store the manifest's `version`,
  or a restart may apply a plan twice.
- **Restart after an `Error::Call` of kind `AnswerLost`,** as can happen on a very small stack. The
  event has taken effect, but its actions are lost, and reporting it again won't bring them back.

When it restarts:
- **Stop every stage if any one crashes.** Drop what's in the streams, and any output from after the
  latest complete checkpoint. Then call `start`, and resume each stage from `assignments`.
- **Let background writes end first,** since the new run may reuse an abandoned checkpoint's number.
  To avoid that reuse, durably record each number before any stage gets its `Save`, somewhere that
  `Delete` leaves alone, and list the highest in `Stored.checkpoints`.
- **Wait until every write of a manifest has landed or never can,** even one that timed out.
  Otherwise the restart deletes that checkpoint's snapshots. When the write lands, the next start
  resumes from it without them, and may delete the last usable checkpoint. Recording the numbers
  doesn't prevent this.
- **Check the start against your committed output** before you carry out its actions. A lost manifest
  can look like a first run, which deletes the snapshots and repeats that output.

If it uses `carry_positions` or a plan, which are described below:
- **Decide which positions to leave out as you report,** and not as you capture them. An offset
  counts as listed once its `Saved` is accepted, even for an abandoned checkpoint, but not if its
  snapshot failed or is still being written.
- **List any partition that has two different offsets,** as one from an old manifest may. Until then,
  the stage's `Saved` is refused as `RepeatedPartition`.
- **Be able to release the old stages' output.** A deploy's first `Commit` covers every snapshot in
  `resume_from`, under its old name, even a removed stage's. Events know only the new names.
- **Leave the plan in the configuration,** and let it complete a checkpoint before you deploy the next.

## Keeping the position of a quiet partition
By default, a manifest has just the positions that each `Saved` lists, and any other is lost. With
`carry_positions` on in the `Settings`, a stage needn't list an offset that hasn't changed since it
last listed it, or since the start gave it. Any restart may turn this on or off.

Only a plan then takes a partition away from a stage, so leave it off if stages hand partitions to
each other during a run. A `Saved` that comes after the same stage's `Saved` for a later checkpoint
changes no offset.

## Changing the stages
`start` refuses stages that aren't those of the latest manifest. To change them, give
`start_with_plan` a `Plan`, as [the sample](hosts/rust/src/version.rs) does. A plan has a version and
a list of changes:

| Change | What it means |
|-|-|
| `Add(stage)` | That stage starts with no snapshot. |
| `Rename { from, to }` | `to` gets the snapshot of `from`. One stage may get several, and merge them. |
| `Remove(stage)` | No stage gets that snapshot. Each of its positions has to be moved or retired. |
| `Move { from, partition, to }` | `to` gets that position. |
| `Retire { from, partition }` | No stage gets that position. |

The changes take effect together, so stages can swap names. Any other snapshot goes to the stage of
the same name, and any other position goes with its snapshot. You can go back until a new checkpoint
completes, since nothing is rewritten.

The first plan is version 1, and each manifest records the version that it was taken under. The
changes apply if the latest manifest's version is one less than the plan's. They're ignored,
unchecked, if it's the same or there's no manifest. Any other version is refused, and so is a plan of
version 0 that has changes.

## What's proved
These hold for any stages, any plan and any events, in any order. The claims are in
[aligner.stet](aligner.stet), [start.stet](start.stet), [report.stet](report.stet) and
[manifest.stet](manifest.stet).
- **Saving.** A stage is told to save only after that marker was reported on all its live inputs,
  which are those that haven't ended. It's told as soon as that happens, if the checkpoint is still
  under way, and at most once in a run.
- **Pausing.** A live input is paused exactly while its marker has come and its stage awaits another.
  It resumes only after the stage is told to save or the checkpoint is abandoned, and either of those
  resumes it. While any input is paused, there's a deadline.
- **Committing.** A manifest is handed out as soon as every stage has saved, and never before. A run
  commits a new checkpoint exactly when its manifest is first reported stored.
- **Positions.** A manifest gives every stage the positions from its first accepted `Saved` for that
  checkpoint, and never two for one partition. It has no others unless `carry_positions` is on.
- **Carrying.** With that on, a manifest gives each stage just the partitions that the start gave it
  or that it has listed since, each at the offset last listed, or else the start's. A `Saved` doesn't
  count if it's refused, if it's for an earlier run's checkpoint, or if the stage had already saved
  that checkpoint or a later one.
- **Abandoning.** Until every stage has saved, a checkpoint is abandoned by a failed save, or by a tick
  once its timeout has passed, and by nothing else. It's then deleted.
- **Deleting.** The latest `keep` complete checkpoints are never deleted, and nor is one that may yet
  complete. An older one is deleted when a commit pushes it out, and again after a late `Saved` or
  `SaveFailed`.
- **Starting.** A pipeline that starts has at least one stage, and each input comes from one of them.
  A start never succeeds if a reason in [`CannotResume`](faults.stet) applies. Any refusal other than
  `Cycle` names a fault that's really there.
- **Restarting.** A restart resumes from the highest-numbered manifest that it's given, and commits
  only that checkpoint. It keeps the latest `keep` complete ones, deletes the rest, and reuses no
  number that's in storage. With no plan, each stage gets its own snapshot and positions.
- **Plans.** Each snapshot and position of that manifest goes to exactly one stage, unaltered, unless
  the plan removes or retires it. Each stage gets just what the plan sends it, in a fixed order, or
  nothing if there's no manifest.
- **Versions.** A run's manifests have its plan's version, or else the one that it resumed from, or 0.
  A plan's changes never apply to a manifest of its own version, and a plan of version 0 with changes
  never starts.
- **Manifests.** Whatever `encode` writes, `decode` reads back the same, and refuses if any one byte
  is changed.
- **Refusing.** An event is refused exactly when `reason_to_refuse`, in report.stet, has a reason,
  such as an unknown stage or input. It then changes nothing. No event makes the library panic.

The proofs stop at the actions that one run returns, and assume that memory doesn't run out. They
don't cover the Rust binding or the sample.

## What's only tested
- Every parcel is committed exactly once. That's tested on random simulated pipelines with delays,
  failed saves and crashes, and by killing the sample. Across a deploy, it's tested only on the sample.
- Answers to random events match [a plain model](tests/model.tests). That covers the order of actions
  and of carried positions, that there are no extra actions, the reason in `Abandoned`, and which
  partition is named when a stage has to list several.
- Answers to random plans match [another](tests/plan_model.tests), which covers which of several
  faults is named.
- A start never panics, reports a cycle exactly when there is one, and refuses a repeated stage or
  input.
- A manifest that's cut short, malformed or changed in several bytes is refused, and those of all
  earlier releases read back the same.
- The sample changes no folder but its own, even if its path is renamed, removed or repointed, or
  links are planted in it. It refuses a snapshot that's cut short or has one byte changed.

## Limits
- **The library believes what it's told.** It can't know that a snapshot is durable, that a stage
  listed every position, that a restart was given all that's in storage, that no manifest is still to
  land, or that the pipeline did as it said.
- **Ranges are checked on every call.** A timeout has to be positive, `keep` from 1 to 2^56, and any
  time within about 36,000 years. Any other value, such as `Duration::MAX`, gets `Error::Call`.
- **With no plan, a start compares only the stages' names.** So the old pipeline can still start after
  a plan that kept every name, such as a swap, has completed a checkpoint. To have that refused, give
  the old pipeline a plan of version 0 with no changes.
- **A manifest's checksum guards against accidents, and not forgery.** It misses about one in four
  billion changes to several bytes.
- **Manifests from before checksums are unchecked.** They still decode, as version 0, but a changed
  digit goes unnoticed. Releases from before checksums can't read today's manifests, and those from
  before plans can read only version 0.
- **The sample doesn't check everything.** Its snapshots from before checksums still load, so a changed
  digit in one can reach the ledger, and those releases can't read today's snapshots. The text of the
  ledger's earlier lines is unchecked. It looks for a link just before it writes, which stops
  accidents, but not someone who races it.
- **Large sizes are only measured.** With a million streams, a checkpoint takes about a second of the
  library's time, as does a plan with 200,000 changes. A chain of 100,000 stages restarts, and keeping
  a million checkpoints is about as quick as keeping one. A `Saved` with 200,000 partitions takes 5 to
  20 ms. With `carry_positions` on, a checkpoint of that many takes 25 to 75 ms, and of ten million, 3 s.

## Working on it
[NOTES.md](NOTES.md) has the finer rules. `stet prove --thorough` checks the claims, and
`stet test --thorough --scripts` runs the tests, including the Rust ones and the example above.
