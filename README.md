# Stream Checkpoint Aligner

A library for Rust that tells the stages of a pipeline when to pause inputs, save state and release
output, so that a restart has one consistent place to resume.

Your pipeline sends numbered markers through its streams, reports what happens, and carries out the
actions that come back. It keeps the records, threads, storage and clock. The library is written in
Stet, and does no I/O.

## Using it
Build the crate, and add `stet_aligner = { path = "…/dist/rust" }` to your dependencies:

    stet release --lib rust aligner.stet -o dist/rust

This takes one checkpoint, and restarts from it:

```rust
use std::time::{Duration, Instant};
use stet_aligner::{start, Action, Event, Input, Manifest, Position, Settings, Stage, Stored};

fn main() -> Result<(), Box<dyn std::error::Error>> {
    let stages = [
        Stage { name: "scan".into(), inputs: vec![] },
        Stage { name: "count".into(), inputs: vec!["scan".into()] },
    ];
    let settings = Settings::with_defaults(Duration::from_secs(30).into());
    let mut aligner = start(&stages, &settings, &Stored::default())?.aligner;
    let clock = Instant::now();

    let actions = aligner.report(&Event::Begin { now: clock.elapsed().into() })?;
    assert_eq!(actions, [Action::Save { stage: "scan".into(), checkpoint: 1 }]);
    let positions = vec![Position { partition: "depot-7".into(), offset: 1200 }];
    aligner.report(&Event::Saved { stage: "scan".into(), checkpoint: 1, positions })?;

    let input = Input { stage: "count".into(), from: "scan".into() };
    let actions = aligner.report(&Event::MarkerArrived { input, checkpoint: 1 })?;
    assert_eq!(actions, [Action::Save { stage: "count".into(), checkpoint: 1 }]);

    let saved = Event::Saved { stage: "count".into(), checkpoint: 1, positions: vec![] };
    let [Action::StoreManifest(manifest)] = &aligner.report(&saved)?[..] else { unreachable!() };
    let file = manifest.encode()?; // A real pipeline stores this durably before it goes on.
    assert_eq!(aligner.report(&Event::ManifestStored(1))?, [Action::Commit(1)]);

    // After a crash, tell it what storage holds.
    let manifests = vec![Manifest::decode(file.as_bytes())?];
    let restart = start(&stages, &settings, &Stored { manifests, checkpoints: vec![1] })?;
    assert_eq!(restart.assignments["scan"].positions[0].offset, 1200);
    assert_eq!(restart.actions, [Action::Commit(1)]);
    Ok(())
}
```

| Report | When |
|-|-|
| `Begin` | You want a checkpoint. It's refused as `Busy` while another is under way. |
| `Tick` | Regularly, or at `aligner.deadline()`, so that a slow checkpoint is abandoned. |
| `MarkerArrived` | A stage reads a marker. It acts on the answer before it reads that input again. |
| `InputEnded` | A stage has handled the last record of an input. |
| `Saved`, `SaveFailed` | A stage's snapshot is durable, or won't be. A `Saved` that lists a partition twice is refused as `RepeatedPartition`, and can be reported again. |
| `ManifestStored` | The manifest is durable, which makes its checkpoint complete. |

| Action | What the pipeline does |
|-|-|
| `Pause`, `Resume` | Stops reading that input, or starts again. |
| `Save` | Before the stage's next record, captures its state, positions and uncommitted output, and sends the marker on each output that's still open. The writing can go on in the background. |
| `StoreManifest` | Stores it atomically. If that fails, tries again. It may restart instead only once every write of a manifest has landed or never can. |
| `Commit` | Releases all output from before that marker. This has to be safe to repeat. |
| `Abandoned` | Logs the reason, and keeps holding its output for a later commit. |
| `Delete` | Removes that checkpoint's manifest and then its snapshots, if they exist. |

Streams have to keep their order and lose nothing. Each stage, and the storage, has to get its
actions in order, so threads should report and deliver under one lock, as
[hub.rs](hosts/rust/src/hub.rs) does. If any stage crashes, stop them all, drop what's in the
streams and any output from after the latest complete checkpoint, and call `start` again. Their
background writes have to be over too, since the new run may reuse an abandoned checkpoint's number.
To avoid that reuse, durably record each new number before any stage gets its `Save`, in a place that
`Delete` leaves alone, and list the highest in `Stored.checkpoints` when you restart.

**A write that timed out may still land, so a pipeline may restart only once every write of a manifest
has landed or never can.** Otherwise it can lose its last usable checkpoint. Say that the write of
13's manifest times out, and the pipeline restarts. It's told `Delete(13)`, and removes 13's
snapshots. Then the write lands. The next start answers `Commit(13)`, and with `keep` at 1,
`Delete(12)`. So 13 has no state or held output to resume from, and 12 is gone. A start can't know
this, and recording the numbers is no substitute, since no number was reused.

Take `now` from a clock that never goes back, such as `Instant`, or pauses can outlast the timeout.

## Keeping the position of a quiet partition
By default, a manifest has just the positions that each `Saved` lists. With `carry_positions` on, a
stage needn't list a partition whose offset hasn't changed since it last listed it, or since the start
gave it:

    let settings = Settings { carry_positions: true, ..Settings::with_defaults(timeout) };

A stage's positions in the manifest are then those that it lists, in that order, followed by those
that it left out, in their earlier order. So if `north` had d1=1200, d2=900 and lists d2=950, it gets
d2=950, d1=1200. A listed offset is taken as it is, even if it's lower than before, and a second
`Saved` is compared with the first as they were listed. The stored form is the same, so any restart
may turn the setting on or off.

- **With it on, only a plan takes a partition away from a stage.** So a pipeline that hands partitions
  between stages during a run should leave it off.
- **An offset counts as listed once `report` has accepted its `Saved`,** even if that checkpoint is
  abandoned, or already was. It doesn't count if its snapshot failed or is still being written, so
  decide what to leave out as you report. A `Saved` that comes after the same stage's `Saved` for a
  later checkpoint changes no offset.
- **A stage has to list a partition for which it has two different offsets,** as it may from an old
  manifest. Until it does, its `Saved` is refused as `RepeatedPartition`.

## Deploying a pipeline whose stages have changed
`start` refuses stages that aren't those of the latest manifest. To change them, call
`start_with_plan`. Here a deploy adds `east`, gives it one of `north`'s partitions, and renames
`count`:

```rust
use std::time::Duration;
use stet_aligner::{start_with_plan, Action, Change, Manifest, Plan, Settings, Stage, Stored};

fn main() -> Result<(), Box<dyn std::error::Error>> {
    let file = r#"{"checkpoint":12,"positions":{"count":[],
        "north":[{"partition":"d1","offset":1200},{"partition":"d2","offset":900}]}}"#;
    let manifests = vec![Manifest::decode(file.as_bytes())?];
    let stored = Stored { manifests, checkpoints: vec![12] };

    let stages = [
        Stage { name: "north".into(), inputs: vec![] },
        Stage { name: "east".into(), inputs: vec![] },
        Stage { name: "tally".into(), inputs: vec!["north".into(), "east".into()] },
    ];
    let changes = vec![
        Change::Add("east".into()),
        Change::Move { from: "north".into(), partition: "d2".into(), to: "east".into() },
        Change::Rename { from: "count".into(), to: "tally".into() },
    ];
    let settings = Settings::with_defaults(Duration::from_secs(30).into());
    let started = start_with_plan(&stages, &settings, &stored, Some(&Plan { version: 1, changes }))?;

    assert_eq!(started.assignments["tally"].snapshots, ["count"]);
    assert!(started.assignments["east"].snapshots.is_empty());
    assert_eq!(started.assignments["east"].positions[0].offset, 900);
    assert_eq!(started.actions, [Action::Commit(12)]);
    Ok(())
}
```

| Change | What it means |
|-|-|
| `Add(stage)` | That stage starts with no snapshot. |
| `Rename { from, to }` | `to` gets the snapshot of `from`. One stage may get several, and merge them. |
| `Remove(stage)` | No stage gets that snapshot. Each of its positions has to be moved or retired. |
| `Move { from, partition, to }` | `to` gets that position. |
| `Retire { from, partition }` | No stage gets that position. |

The changes take effect together, so stages can swap names. Any other snapshot goes to the stage of
the same name, and any other position goes with its snapshot.

- **Resume each stage from `assignments`,** with or without a plan. It lists the snapshots to load, in
  order of name, and the positions, by their old stage's name and then as stored.
- **The first `Commit` is under the old names.** It covers the held output of every snapshot in
  `resume_from`, even a removed stage's, so the new pipeline has to be able to release that. Events
  know only the new names.
- **Leave the plan in the configuration.** The run's manifests record its version. Its changes apply
  only if the latest manifest's version is one less, and are ignored, unchecked, if it's the same or
  there's no manifest. With no plan, a run keeps the version that it resumed from, or 0. So the first
  plan is version 1, and each has to complete a checkpoint before you deploy the next.
- **A plan of version 0 can't have changes,** since they could never apply. If it has any, the start
  is refused as `BadChange(0)`, even when there's no manifest.
- **You can go back until a new checkpoint completes,** since nothing is rewritten.
- **With no plan, a start compares only the stages' names.** So the old pipeline can still start after
  a plan that kept every name, such as a swap, has completed a checkpoint. To have that start refused,
  as `WrongVersion`, give the old pipeline a plan of version 0 with no changes.

After a bad pipeline and conflicting manifests, the refusals come in this order:

| Refusal | Why |
|-|-|
| `WrongVersion` | The latest manifest has this version, which is neither the plan's nor one less. |
| `BadChange` | The change at this index, from 0, is the first that names a stage or partition that isn't there, decides what an earlier one did, or adds a stage that gets a snapshot. It's 0 for a plan of version 0 that has any change. |
| `StageAdded` | This stage has neither a snapshot nor an `Add`. |
| `StageRemoved` | This snapshot has nowhere to go, and no `Remove`. |
| `PositionLost` | A removed stage's position is neither moved nor retired. |
| `PartitionClash` | A stage would get one partition from two old stages. |

## The stored manifest
`encode` writes one JSON text, on one line:

    {"manifest":{"checkpoint":12,"positions":{"count":[],"scan":[{"partition":"depot-7","offset":1200}]}},"crc32":"6d22db77"}

`crc32` is the CRC-32 (as in zlib) of the exact bytes of the `manifest` value, in eight lowercase hex
digits. So store the text as it is, and not anywhere that reformats JSON. Whitespace after it, such
as a newline, is ignored. If it's altered or cut short, `decode` fails with `DamagedManifest`. That
guards against accidents, and not forgery. A version other than 0 follows the checkpoint, as in
`"checkpoint":13,"version":1`, so the checksum covers it.

- The earliest releases wrote just the `manifest` value. Those still decode, as version 0, so a
  pipeline can upgrade in place, but they're unchecked, and a changed digit in one goes unnoticed.
- Those releases can't read the checksum, and a release from before plans can only read version 0.
- **A pipeline that stores manifests in a format of its own has to store the version,** or a restart
  may apply a plan twice. It has to guard that format against damage itself.

## A pipeline to try
In [hosts/rust](hosts/rust/src/main.rs), two depots and a counter run on threads, and write 400
parcels to a ledger. With the crate built and Rust 1.89 or later, crash it and then let it finish:

    cargo run --manifest-path hosts/rust/Cargo.toml -- tmp/demo crash-before-commit
    cargo run --manifest-path hosts/rust/Cargo.toml -- tmp/demo
    tail -3 tmp/demo/ledger.txt

Its second version adds the depot `east`, and renames `count` to `tally`. Deploy it in the same folder,
with any of the faults, and the ledger goes on to 600:

    cargo run --manifest-path hosts/rust/Cargo.toml -- tmp/demo --second-version crash-before-manifest
    cargo run --manifest-path hosts/rust/Cargo.toml -- tmp/demo --second-version

The counter's snapshot begins with its size and a CRC-32. If any one byte of it is changed, or it's
cut short, a start from it says that it's damaged, exits with 1 and changes nothing. Snapshots that
earlier releases of the sample wrote still load, but they're unchecked, so a changed digit in one can
reach the ledger. The text of the ledger's earlier lines is unchecked too. Those releases can't read
the new snapshots.

`test/hosts.sh` builds the crate and runs the Rust tests.

## What's proved
These hold for any stages, any plan and any events, in any order. The claims are on `Aligner`, `start`,
`start_with_plan` and `report`, in [aligner.stet](aligner.stet), and at the end of
[manifest.stet](manifest.stet).
- **Saving.** A stage is told to save only after that marker was reported on all its live inputs,
  and as soon as it has been, if the checkpoint is still under way. In a run, it's told to save each
  checkpoint at most once.
- **Pausing.** A live input is paused exactly while its marker has come and its stage awaits
  another. It resumes only after the stage is told to save or the checkpoint is abandoned, and a
  stage that's told to save has no input left paused.
- **Committing.** A manifest is handed out as soon as every stage has saved, and never before. A run
  commits a new checkpoint exactly when its manifest is first reported stored.
- **Positions.** A manifest has every stage, with the positions from its first accepted `Saved` for
  that checkpoint. It has no others unless `carry_positions` is on, and never gives a stage two for
  one partition.
- **Carrying.** With that setting on, a manifest gives each stage just the partitions that the start
  gave it or that it has listed since, even for an abandoned checkpoint. Each is at the offset last
  listed, or else the start's. A `Saved` doesn't count toward this if it's refused, if it's for an
  earlier run's checkpoint, or if the stage had already saved that checkpoint or a later one.
- **Abandoning.** Abandoning a checkpoint resumes every paused input, and deletes that checkpoint.
  Until every stage has saved, a failed save abandons it, and so does a tick once the timeout has
  passed since its `Begin`. Nothing else does. While any input is paused there's a deadline.
- **Deleting.** The latest `keep` complete checkpoints are never deleted, however late a report
  comes, and nor is one that may yet complete. An older one is deleted when a commit pushes it out.
  A late `Saved` or `SaveFailed` for one that's gone has it deleted again.
- **Starting.** A pipeline that starts has at least one stage, and each input comes from one of them.
  A start never succeeds if the latest checkpoint has two different manifests, or if a refusal in the
  table above applies. Any refusal other than `Cycle` names a fault that's really there.
- **Restarting.** A restart that succeeds resumes from the highest-numbered manifest that it's
  given. With no plan, that has just the pipeline's stages, and each gets its own snapshot and
  positions. It commits that checkpoint and no other, keeps the latest `keep` complete ones, deletes
  the rest, and uses no number that's in storage again.
- **Plans.** Each snapshot and each position of that manifest goes to exactly one stage, unaltered,
  unless the plan removes that snapshot or retires that position. Each stage gets just what the plan
  sends it, in the order given above, or nothing if there's no manifest.
- **Versions.** Every manifest of a run has its plan's version. With no plan, it has the version that
  the run resumed from, or 0. A plan's changes never apply to a manifest of the plan's own version:
  each stage gets its own snapshot and positions. A start never succeeds with a plan of version 0
  that has changes.
- **Manifests.** Whatever `encode` writes, `decode` reads back the same. If any one byte of it is
  changed, `decode` refuses it.
- **Refusing.** An event is refused only for a listed reason, such as naming an unknown stage or input,
  and always when one applies. The list is `reason_to_refuse`, in aligner.stet. A refused event changes
  nothing, and no event makes the library panic.

The proofs stop at the actions that one run returns, and assume that memory doesn't run out. They
don't cover the Rust binding or the sample pipeline. The library believes what it's told: it can't
know that a snapshot is really durable, that a stage listed every position that it should have, that
a restart was given all that's in storage, that no write of a manifest is still to land, or that the
pipeline did as it said.

## What's checked at run time
A timeout has to be positive, `keep` from 1 to 2^56, and any time within about 36,000 years. Any
other value, such as `Duration::MAX`, gets `Error::Call`.

## What's only tested
- That every parcel is committed exactly once. That's tested on random simulated pipelines with
  delays, failed saves and crashes, and by killing the Rust pipeline. Across a deploy, it's tested
  only on the Rust pipeline.
- That a run of the sample changes no folder but its own. Each part of its path is renamed, removed or
  repointed while it runs, and links are planted in its folder. It looks for a link just before it
  writes, so that guards against accidents, and not against someone who races it.
- That the sample refuses a snapshot that has one byte changed or is cut short, and loads an old one.
- The rest of each answer: the order of its actions, that there are no extra ones, and the reason in
  `Abandoned`. Answers to random events are compared with [a plain model](tests/model.tests).
- The order of the positions that a stage left out, and which partition is named when it has to list
  several. The same model checks those.
- That a start never panics. Its proofs cover only the answers and refusals that it returns.
- That a start reports a cycle exactly when there is one, and refuses a repeated stage or input.
- Which fault a start names when there are several. Answers to random plans are compared with
  [another plain model](tests/plan_model.tests).
- That a manifest which is cut short, malformed or changed in several bytes is refused. The checksum
  misses about one in four billion of such wider changes.
- That the manifests of earlier releases read back the same.
- Size. With a million streams, a checkpoint took about a second of the library's time. A chain of
  100,000 stages restarts from its manifest. Keeping a million checkpoints is about as quick as
  keeping one. A `Saved` with 200,000 partitions takes about 5 to 20 ms. A plan with 200,000 changes
  takes up to about a second. With `carry_positions` on, a checkpoint took 25 to 75 ms for 200,000
  partitions, and 3 s for ten million.
