//! A small pipeline. Two depots scan parcels, and a counter numbers them in FOLDER/ledger.txt.
//! However often it's killed and run again, each parcel ends up there exactly once. That holds
//! across a deploy of its second version too, which has a third depot.

mod checkpoints;
mod folder;
mod hub;
mod ledger;
mod stages;
mod tally;
mod version;

use checkpoints::Checkpoints;
use folder::Folder;
use hub::{Hub, COORDINATOR};
use ledger::Ledger;
use stages::{first_offset, run_counter, run_depot, PARCELS_PER_DEPOT};
use std::ffi::OsStr;
use std::sync::mpsc::{channel, Receiver};
use std::sync::{Mutex, MutexGuard};
use std::time::{Duration, Instant};
use std::{env, panic, process, thread};
use stet_aligner::{start_with_plan, stet::Error, Action, Event, Input, Refusal, Settings};
use tally::Tally;
use version::Version;

type Result<T> = std::result::Result<T, Box<dyn std::error::Error>>;

const USAGE: &str = "usage: parcels FOLDER [--second-version] \
    [crash-before-manifest | crash-before-commit | crash-after-commit | missing-marker]";
const INTERVAL: Duration = Duration::from_millis(25);
const TIMEOUT: Duration = Duration::from_secs(3);

/// Something that goes wrong on purpose, to show how the pipeline recovers.
#[derive(Clone, Copy, Debug, PartialEq)]
enum Fault {
    CrashBeforeManifest,
    CrashBeforeCommit,
    CrashAfterCommit,
    /// The south depot sends nothing until a marker is lost, which leaves north's input paused.
    MissingMarker,
}

impl Fault {
    fn parse(name: &OsStr) -> Result<Fault> {
        match name.to_str() {
            Some("crash-before-manifest") => Ok(Fault::CrashBeforeManifest),
            Some("crash-before-commit") => Ok(Fault::CrashBeforeCommit),
            Some("crash-after-commit") => Ok(Fault::CrashAfterCommit),
            Some("missing-marker") => Ok(Fault::MissingMarker),
            _ => Err(USAGE.into()),
        }
    }
}

struct Pipeline<'a> {
    hub: Mutex<Hub>,
    folder: &'a Folder,
    /// The lock keeps a checkpoint from being deleted in the middle of a write to it.
    checkpoints: Mutex<Checkpoints<'a>>,
    ledger: Ledger<'a>,
    counter: &'static str,
    fault: Option<Fault>,
    /// The checkpoint whose marker `MissingMarker` loses.
    unlucky_checkpoint: u64,
}

fn main() {
    // If any thread fails, the whole run has to stop. The next one resumes from storage.
    panic::set_hook(Box::new(|panic| exit_on_error(Err(panic.to_string().into()))));

    let (options, args): (Vec<_>, Vec<_>) =
        env::args_os().skip(1).partition(|arg| arg == "--second-version");
    let version = if options.is_empty() { Version::First } else { Version::Second };
    exit_on_error(match &args[..] {
        [folder] => run(folder, version, None),
        [folder, fault] => Fault::parse(fault).and_then(|fault| run(folder, version, Some(fault))),
        _ => Err(USAGE.into()),
    });
}

fn exit_on_error(result: Result<()>) {
    if let Err(error) = result {
        eprintln!("{error}");
        process::exit(1);
    }
}

fn run(path: &OsStr, version: Version, fault: Option<Fault>) -> Result<()> {
    let (depots, counter) = (version.depots(), version.counter());
    let folder = &Folder::open(path.into())?;
    let (checkpoints, ledger) = (Checkpoints::new(folder), Ledger::new(folder));
    // Either version may have to clear away what the other left.
    let stored = checkpoints.list(&Version::ALL.map(Version::stages).concat())?;
    let settings = Settings { timeout: TIMEOUT.into(), keep: 1, carry_positions: false };
    let started = start_with_plan(&version.stages(), &settings, &stored, version.plan().as_ref())?;

    let offsets = depots.iter().map(|&name| first_offset(&started.assignments[name]));
    let offsets = offsets.collect::<Result<Vec<_>>>()?;
    let (mut tally, mut snapshot) = (Tally::default(), counter);
    if let Some(manifest) = started.resume_from {
        snapshot = &started.assignments[counter].snapshots[0];
        tally = Tally::decode(&checkpoints.read_snapshot(manifest.checkpoint, snapshot)?)?;
        println!("resuming from checkpoint {}, at offsets {offsets:?}", manifest.checkpoint);
    }
    ledger.check(tally.ledger_offset, &tally.held, tally.count)?;

    let unlucky_checkpoint = match version {
        Version::First => 1,
        // A deploy's numbers go on from those in storage.
        Version::Second => stored.checkpoints.iter().max().map_or(1, |last| last.saturating_add(1)),
    };
    let (hub, checkpoints) = (Hub::new(started.aligner).into(), checkpoints.into());
    let pipeline =
        &Pipeline { hub, folder, checkpoints, ledger, counter, fault, unlucky_checkpoint };
    for action in started.actions {
        pipeline.carry_out(action, snapshot)?;
    }

    let chores = pipeline.hub().mailbox(COORDINATOR);
    let mut inputs = Vec::new();
    thread::scope(|scope| {
        for (&name, offset) in depots.iter().zip(offsets) {
            let (output, stream) = channel();
            inputs.push((Input { stage: counter.into(), from: name.into() }, stream));
            let mailbox = pipeline.hub().mailbox(name);
            scope.spawn(move || exit_on_error(run_depot(pipeline, name, offset, mailbox, output)));
        }
        let mailbox = pipeline.hub().mailbox(counter);
        scope.spawn(|| exit_on_error(run_counter(pipeline, tally, mailbox, &mut inputs)));

        exit_on_error(pipeline.coordinate(&chores));
        pipeline.hub().close();
    });
    Ok(())
}

impl<'a> Pipeline<'a> {
    fn hub(&self) -> MutexGuard<'_, Hub> {
        self.hub.lock().expect("a panic ends the process")
    }

    fn checkpoints(&self) -> MutexGuard<'_, Checkpoints<'a>> {
        self.checkpoints.lock().expect("a panic ends the process")
    }

    /// Takes checkpoints until one covers every parcel.
    fn coordinate(&self, chores: &Receiver<Action>) -> Result<()> {
        let clock = Instant::now();
        let mut is_done = false;
        while !is_done {
            let now = clock.elapsed().into();
            self.hub().report(Event::Tick { now })?;
            match self.hub().report(Event::Begin { now }) {
                Err(Error::Failed(Refusal::Busy(_))) => {}
                other => other?,
            }

            thread::sleep(INTERVAL);
            self.folder.check_present()?;
            for action in chores.try_iter() {
                if let Action::StoreManifest(manifest) = &action {
                    let mut positions = manifest.positions.values().flatten();
                    is_done = positions.all(|position| position.offset == PARCELS_PER_DEPOT);
                }
                self.carry_out(action, self.counter)?;
            }
        }
        self.folder.check_present()
    }

    /// A commit reads `snapshot`, which is the name that the counter had at that checkpoint.
    fn carry_out(&self, action: Action, snapshot: &str) -> Result<()> {
        match action {
            Action::StoreManifest(manifest) => {
                self.crash_if(Fault::CrashBeforeManifest);
                self.checkpoints().write_manifest(&manifest)?;
                self.crash_if(Fault::CrashBeforeCommit);
                self.hub().report(Event::ManifestStored(manifest.checkpoint))?;
            }
            Action::Commit(checkpoint) => {
                let tally =
                    Tally::decode(&self.checkpoints().read_snapshot(checkpoint, snapshot)?)?;
                self.ledger.publish(tally.ledger_offset, &tally.held)?;
                self.crash_if(Fault::CrashAfterCommit);
                self.hub().deliver(self.counter, action); // It can stop holding those lines.
                println!("checkpoint {checkpoint}: {} parcels committed", tally.count);
            }
            Action::Delete(checkpoint) => self.checkpoints().delete(checkpoint)?,
            Action::Abandoned { checkpoint, reason } => {
                println!("checkpoint {checkpoint}: abandoned, {reason:?}");
            }
            other => unreachable!("{other:?} is for a stage"),
        }
        Ok(())
    }

    fn crash_if(&self, fault: Fault) {
        if self.fault == Some(fault) {
            println!("crashing on purpose: {fault:?}");
            process::exit(9);
        }
    }

    fn save(&self, stage: String, checkpoint: u64, snapshot: &str) -> Result<()> {
        let event = match self.checkpoints().write_snapshot(checkpoint, &stage, snapshot) {
            Ok(()) => Event::Saved { stage, checkpoint, positions: vec![] },
            Err(error) => {
                eprintln!("{stage} couldn't save: {error}");
                Event::SaveFailed { stage, checkpoint }
            }
        };
        Ok(self.hub().report(event)?)
    }
}
