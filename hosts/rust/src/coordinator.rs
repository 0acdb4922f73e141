//! Begins the checkpoints, and carries out the actions that aren't any one stage's.

use crate::faults::Fault;
use crate::pipeline::Pipeline;
use crate::stages::PARCELS_PER_DEPOT;
use crate::tally::Tally;
use crate::Result;
use std::sync::mpsc::Receiver;
use std::thread;
use std::time::{Duration, Instant};
use stet_aligner::{stet::Error, Action, Event, Refusal};

const INTERVAL: Duration = Duration::from_millis(25);

/// Takes checkpoints until one covers every parcel.
pub fn coordinate(pipeline: &Pipeline, chores: &Receiver<Action>) -> Result<()> {
    let clock = Instant::now();
    let mut is_done = false;
    while !is_done {
        let now = clock.elapsed().into();
        pipeline.hub().report(Event::Tick { now })?;
        match pipeline.hub().report(Event::Begin { now }) {
            Err(Error::Failed(Refusal::Busy(_))) => {}
            other => other?,
        }

        thread::sleep(INTERVAL);
        // In a removed folder every save fails, so checkpoints would be abandoned forever. Looking
        // before the chores lets the error name the folder, where a chore would only miss a file.
        pipeline.folder.check_present()?;
        for action in chores.try_iter() {
            if let Action::StoreManifest(manifest) = &action {
                let mut positions = manifest.positions.values().flatten();
                is_done = positions.all(|position| position.offset == PARCELS_PER_DEPOT);
            }
            carry_out(pipeline, action, pipeline.version.counter())?;
        }
    }

    // The last chores can succeed though the folder went meanwhile, and took the ledger with it.
    pipeline.folder.check_present()
}

/// `saved_as` is the name that the counter had at the action's checkpoint.
pub fn carry_out(pipeline: &Pipeline, action: Action, saved_as: &str) -> Result<()> {
    match action {
        Action::StoreManifest(manifest) => {
            pipeline.saboteur.crash_if(Fault::CrashBeforeManifest);
            pipeline.checkpoints().write_manifest(&manifest)?;
            pipeline.saboteur.crash_if(Fault::CrashBeforeCommit);
            pipeline.hub().report(Event::ManifestStored(manifest.checkpoint))?;
        }
        Action::Commit(checkpoint) => {
            let snapshot = pipeline.checkpoints().read_snapshot(checkpoint, saved_as)?;
            let tally = Tally::decode(&snapshot)?;
            pipeline.ledger.publish(tally.ledger_offset, &tally.held)?;
            pipeline.saboteur.crash_if(Fault::CrashAfterCommit);
            // The counter can stop holding those lines.
            pipeline.hub().deliver(pipeline.version.counter(), action);
            println!("checkpoint {checkpoint}: {} parcels committed", tally.count);
        }
        Action::Delete(checkpoint) => pipeline.checkpoints().delete(checkpoint)?,
        Action::Abandoned { checkpoint, reason } => {
            println!("checkpoint {checkpoint}: abandoned, {reason:?}");
        }
        other => unreachable!("{other:?} is for a stage"),
    }
    Ok(())
}
