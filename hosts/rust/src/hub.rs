//! Shares one aligner between threads, and delivers each action to the thread that it's for.

use std::collections::HashMap;
use std::sync::mpsc::{channel, Receiver, Sender};
use stet_aligner::{stet::Error, Action, Aligner, Event, Refusal};

/// The mailbox for actions that aren't any one stage's.
pub const COORDINATOR: &str = "coordinator";

/// Keep this in a Mutex. Reporting and delivering under one lock keeps the actions in order.
pub struct Hub {
    aligner: Aligner,
    mailboxes: HashMap<String, Sender<Action>>,
}

impl Hub {
    pub fn new(aligner: Aligner) -> Hub {
        Hub { aligner, mailboxes: HashMap::new() }
    }

    pub fn mailbox(&mut self, name: &str) -> Receiver<Action> {
        let (sender, receiver) = channel();
        self.mailboxes.insert(name.into(), sender);
        receiver
    }

    pub fn report(&mut self, event: Event) -> Result<(), Error<Refusal>> {
        for action in self.aligner.report(&event)? {
            let name = match &action {
                Action::Pause(input) | Action::Resume(input) => &input.stage,
                Action::Save { stage, .. } => stage,
                _ => COORDINATOR,
            };
            self.deliver(name, action.clone());
        }
        Ok(())
    }

    pub fn deliver(&self, name: &str, action: Action) {
        if let Some(mailbox) = self.mailboxes.get(name) {
            mailbox.send(action).expect("a thread reads its mailbox until the hub closes");
        }
    }

    /// Closes every mailbox, which tells the stages to stop.
    pub fn close(&mut self) {
        self.mailboxes.clear();
    }
}
