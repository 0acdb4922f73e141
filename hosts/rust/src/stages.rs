//! The depots and the counter, each of which runs on a thread of its own.

use crate::pipeline::Pipeline;
use crate::tally::Tally;
use crate::Result;
use std::sync::mpsc::{Receiver, RecvTimeoutError, Sender};
use std::time::Duration;
use stet_aligner::{Action, Event, Input, Position};

pub const PARCELS_PER_DEPOT: u64 = 200;
const POLL: Duration = Duration::from_millis(1);

pub enum Message {
    Parcel(String),
    Marker(u64),
    End,
}

/// Scans a parcel each millisecond. A real depot would read a log that it can replay.
pub fn run_depot(
    pipeline: &Pipeline,
    name: &str,
    mut offset: u64,
    mailbox: Receiver<Action>,
    output: Sender<Message>,
) -> Result<()> {
    let mut is_stalled = pipeline.saboteur.stalls(name);
    let mut has_ended = false;
    loop {
        match mailbox.recv_timeout(POLL) {
            Ok(Action::Save { checkpoint, .. })
                if is_stalled && pipeline.saboteur.loses_marker(checkpoint) => {}
            Ok(Action::Save { checkpoint, .. }) => {
                is_stalled = false;
                if !has_ended {
                    output.send(Message::Marker(checkpoint))?;
                }
                // A depot's only state is its position, which the manifest keeps.
                let positions = vec![Position { partition: "scans".into(), offset }];
                pipeline.hub().report(Event::Saved {
                    stage: name.into(),
                    checkpoint,
                    positions,
                })?;
            }
            Ok(other) => unreachable!("{other:?} isn't for a depot"),
            Err(RecvTimeoutError::Disconnected) => return Ok(()),
            Err(RecvTimeoutError::Timeout) if has_ended || is_stalled => {}
            Err(RecvTimeoutError::Timeout) if offset < PARCELS_PER_DEPOT => {
                output.send(Message::Parcel(format!("{name}-{offset}")))?;
                offset += 1;
            }
            Err(RecvTimeoutError::Timeout) => {
                output.send(Message::End)?;
                has_ended = true;
            }
        }
    }
}

/// Numbers the parcels from all the depots.
pub fn run_counter(
    pipeline: &Pipeline,
    mut tally: Tally,
    mailbox: Receiver<Action>,
    inputs: &mut [(Input, Receiver<Message>)],
) -> Result<()> {
    let mut paused = Vec::new();
    let mut held_at_save = 0;
    let mut wait = Duration::ZERO;
    loop {
        // The mailbox is emptied before each message, so that a pause takes effect at once.
        match mailbox.recv_timeout(wait) {
            Ok(Action::Pause(input)) => paused.push(input),
            Ok(Action::Resume(input)) => paused.retain(|other| *other != input),
            Ok(Action::Save { stage, checkpoint }) => {
                held_at_save = tally.held.len();
                save_tally(pipeline, &tally, stage, checkpoint)?;
            }
            Ok(Action::Commit(_)) => {
                tally.held.drain(..held_at_save);
                tally.ledger_offset += held_at_save as u64;
            }
            Ok(other) => unreachable!("{other:?} isn't for the counter"),
            Err(RecvTimeoutError::Disconnected) => return Ok(()),
            Err(RecvTimeoutError::Timeout) => {
                inputs.rotate_left(1); // The inputs take turns.
                let mut open = inputs.iter().filter(|(input, _)| !paused.contains(input));
                let next =
                    open.find_map(|(input, stream)| Some((input.clone(), stream.try_recv().ok()?)));
                wait = if next.is_some() { Duration::ZERO } else { POLL };
                if let Some((input, message)) = next {
                    handle(pipeline, &mut tally, input, message)?;
                }
            }
        }
    }
}

fn save_tally(pipeline: &Pipeline, tally: &Tally, stage: String, checkpoint: u64) -> Result<()> {
    let snapshot = tally.encode();
    let event = match pipeline.checkpoints().write_snapshot(checkpoint, &stage, &snapshot) {
        Ok(()) => Event::Saved { stage, checkpoint, positions: vec![] },
        Err(error) => {
            eprintln!("{stage} couldn't save: {error}");
            Event::SaveFailed { stage, checkpoint }
        }
    };
    Ok(pipeline.hub().report(event)?)
}

fn handle(pipeline: &Pipeline, tally: &mut Tally, input: Input, message: Message) -> Result<()> {
    match message {
        Message::Parcel(id) => {
            tally.count += 1;
            tally.held += &format!("{} {id}\n", tally.count);
        }
        Message::Marker(checkpoint) => {
            pipeline.hub().report(Event::MarkerArrived { input, checkpoint })?
        }
        Message::End => pipeline.hub().report(Event::InputEnded(input))?,
    }
    Ok(())
}
