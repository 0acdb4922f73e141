//! Loads the state that each stage goes on from.

use crate::checkpoints::Checkpoints;
use crate::ledger::Ledger;
use crate::tally::Tally;
use crate::version::Version;
use crate::Result;
use stet_aligner::{Assignment, Start};

pub struct Recovered {
    /// The next parcel of each depot, in the order that the version lists them.
    pub offsets: Vec<u64>,
    pub tally: Tally,
    /// The name that the counter had at the latest checkpoint, which a deploy may have changed.
    pub saved_as: String,
}

/// Changes nothing, and fails if the latest checkpoint is damaged or doesn't fit the ledger.
pub fn recover(
    version: Version,
    started: &Start,
    checkpoints: &Checkpoints,
    ledger: &Ledger,
) -> Result<Recovered> {
    let offsets = version.depots().iter().map(|&name| first_offset(&started.assignments[name]));
    let offsets = offsets.collect::<Result<Vec<_>>>()?;

    let (mut tally, mut saved_as) = (Tally::default(), version.counter());
    if let Some(manifest) = &started.resume_from {
        saved_as = &started.assignments[version.counter()].snapshots[0];
        tally = Tally::decode(&checkpoints.read_snapshot(manifest.checkpoint, saved_as)?)?;
        println!("resuming from checkpoint {}, at offsets {offsets:?}", manifest.checkpoint);
    }

    // A first run is checked too, since a lost manifest looks like one.
    ledger.check(tally.ledger_offset, &tally.held, tally.count)?;
    Ok(Recovered { offsets, tally, saved_as: saved_as.into() })
}

/// Only a new depot starts from 0. Any other would scan its parcels twice.
fn first_offset(assignment: &Assignment) -> Result<u64> {
    match assignment.positions.first() {
        Some(position) => Ok(position.offset),
        None if assignment.snapshots.is_empty() => Ok(0),
        None => Err("the latest checkpoint lacks a depot's position".into()),
    }
}
