//! What the threads of a run share, and how they're wired together.

use crate::checkpoints::Checkpoints;
use crate::coordinator::coordinate;
use crate::exit_on_error;
use crate::faults::Saboteur;
use crate::folder::Folder;
use crate::hub::{Hub, COORDINATOR};
use crate::ledger::Ledger;
use crate::recovery::Recovered;
use crate::stages::{run_counter, run_depot};
use crate::version::Version;
use std::sync::mpsc::channel;
use std::sync::{Mutex, MutexGuard};
use std::thread;
use stet_aligner::Input;

pub struct Pipeline<'a> {
    pub version: Version,
    pub hub: Mutex<Hub>,
    pub folder: &'a Folder,
    /// The lock keeps a checkpoint from being deleted in the middle of a write to it.
    pub checkpoints: Mutex<Checkpoints<'a>>,
    pub ledger: Ledger<'a>,
    pub saboteur: Saboteur,
}

impl<'a> Pipeline<'a> {
    pub fn hub(&self) -> MutexGuard<'_, Hub> {
        self.hub.lock().expect("a panic ends the process")
    }

    pub fn checkpoints(&self) -> MutexGuard<'_, Checkpoints<'a>> {
        self.checkpoints.lock().expect("a panic ends the process")
    }

    /// Gives each stage a thread, and coordinates them from this one until they're done.
    pub fn run_stages(&self, Recovered { offsets, tally, .. }: Recovered) {
        let counter = self.version.counter();
        let chores = self.hub().mailbox(COORDINATOR);
        let mut inputs = Vec::new(); // These outlive the threads, so a depot can always send.
        thread::scope(|scope| {
            for (&name, offset) in self.version.depots().iter().zip(offsets) {
                let (output, stream) = channel();
                inputs.push((Input { stage: counter.into(), from: name.into() }, stream));
                let mailbox = self.hub().mailbox(name);
                scope.spawn(move || exit_on_error(run_depot(self, name, offset, mailbox, output)));
            }
            let mailbox = self.hub().mailbox(counter);
            scope.spawn(|| exit_on_error(run_counter(self, tally, mailbox, &mut inputs)));

            exit_on_error(coordinate(self, &chores));
            self.hub().close();
        });
    }
}
