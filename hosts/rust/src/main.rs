//! A small pipeline. Two depots scan parcels, and a counter numbers them in FOLDER/ledger.txt.
//! However often it's killed and run again, each parcel ends up there exactly once. That holds
//! across a deploy of its second version too, which has a third depot.

mod checkpoints;
mod coordinator;
mod faults;
mod folder;
mod hub;
mod ledger;
mod pipeline;
mod recovery;
mod stages;
mod tally;
mod version;

use checkpoints::Checkpoints;
use faults::{Fault, Saboteur};
use folder::Folder;
use hub::Hub;
use ledger::Ledger;
use pipeline::Pipeline;
use std::ffi::OsStr;
use std::time::Duration;
use std::{env, panic, process};
use stet_aligner::{start_with_plan, Settings};
use version::Version;

type Result<T> = std::result::Result<T, Box<dyn std::error::Error>>;

const USAGE: &str = "usage: parcels FOLDER [--second-version] \
    [crash-before-manifest | crash-before-commit | crash-after-commit | missing-marker]";
const TIMEOUT: Duration = Duration::from_secs(3);

fn main() {
    // If any thread fails, the whole run has to stop. The next one resumes from storage.
    panic::set_hook(Box::new(|panic| exit_on_error(Err(panic.to_string().into()))));

    let (options, args): (Vec<_>, Vec<_>) =
        env::args_os().skip(1).partition(|arg| arg == "--second-version");
    let version = if options.is_empty() { Version::First } else { Version::Second };
    exit_on_error(match &args[..] {
        [folder] => run(folder, version, None),
        [folder, fault] => match Fault::parse(fault) {
            Some(fault) => run(folder, version, Some(fault)),
            None => Err(USAGE.into()),
        },
        _ => Err(USAGE.into()),
    });
}

fn exit_on_error(result: Result<()>) {
    if let Err(error) = result {
        eprintln!("{error}");
        process::exit(1);
    }
}

fn run(path: &OsStr, version: Version, fault: Option<Fault>) -> Result<()> {
    let folder = &Folder::open(path.into())?;
    let (checkpoints, ledger) = (Checkpoints::new(folder), Ledger::new(folder));
    // Either version may have to clear away what the other left.
    let stored = checkpoints.list(&Version::ALL.map(Version::stages).concat())?;
    let settings = Settings { timeout: TIMEOUT.into(), keep: 1, carry_positions: false };
    let started = start_with_plan(&version.stages(), &settings, &stored, version.plan().as_ref())?;
    let recovered = recovery::recover(version, &started, &checkpoints, &ledger)?;

    let pipeline = Pipeline {
        version,
        hub: Hub::new(started.aligner).into(),
        folder,
        checkpoints: checkpoints.into(),
        ledger,
        saboteur: Saboteur::new(fault, version, &stored),
    };
    for action in started.actions {
        coordinator::carry_out(&pipeline, action, &recovered.saved_as)?;
    }
    pipeline.run_stages(recovered);
    Ok(())
}
