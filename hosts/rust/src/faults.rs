//! The faults that a run can be asked to have.

use crate::version::Version;
use std::ffi::OsStr;
use std::process;
use stet_aligner::Stored;

/// Something that goes wrong on purpose, to show how the pipeline recovers.
#[derive(Clone, Copy, Debug, PartialEq)]
pub enum Fault {
    CrashBeforeManifest,
    CrashBeforeCommit,
    CrashAfterCommit,
    /// The south depot sends nothing until a marker is lost, which leaves north's input paused.
    MissingMarker,
}

impl Fault {
    pub fn parse(name: &OsStr) -> Option<Fault> {
        match name.to_str()? {
            "crash-before-manifest" => Some(Fault::CrashBeforeManifest),
            "crash-before-commit" => Some(Fault::CrashBeforeCommit),
            "crash-after-commit" => Some(Fault::CrashAfterCommit),
            "missing-marker" => Some(Fault::MissingMarker),
            _ => None,
        }
    }
}

/// Decides where this run's fault strikes, if it has one.
pub struct Saboteur {
    fault: Option<Fault>,
    /// The checkpoint whose marker `MissingMarker` loses.
    unlucky_checkpoint: u64,
}

impl Saboteur {
    pub fn new(fault: Option<Fault>, version: Version, stored: &Stored) -> Saboteur {
        let unlucky_checkpoint = match version {
            Version::First => 1,
            // A deploy's numbers go on from those in storage.
            Version::Second => {
                stored.checkpoints.iter().max().map_or(1, |last| last.saturating_add(1))
            }
        };
        Saboteur { fault, unlucky_checkpoint }
    }

    pub fn crash_if(&self, fault: Fault) {
        if self.fault == Some(fault) {
            println!("crashing on purpose: {fault:?}");
            process::exit(9);
        }
    }

    /// Whether this depot scans nothing until it has sent a marker.
    pub fn stalls(&self, depot: &str) -> bool {
        depot == "south" && self.fault == Some(Fault::MissingMarker)
    }

    /// Whether a stalled depot loses this checkpoint's marker.
    pub fn loses_marker(&self, checkpoint: u64) -> bool {
        checkpoint == self.unlucky_checkpoint
    }
}
