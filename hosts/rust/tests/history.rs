//! A pipeline that keeps a long history mustn't be much slower than one that throws it away.

mod timing;

use std::time::Duration;
use stet_aligner::{start, stet::Micros, Event, Manifest, Settings, Stage, Stored};
use timing::best_time;

/// About twelve days of checkpoints, at one a second.
const HISTORY: u64 = 1_000_000;

/// Returns the time that a restart takes, and the best time for a checkpoint after it.
fn times(stored: &Stored, keep: usize) -> (Duration, Duration) {
    let stages = [Stage { name: "scan".into(), inputs: vec![] }];
    let settings = Settings { timeout: Micros(1), keep, carry_positions: false };
    let (mut aligner, restart) =
        best_time([stored], |stored| start(&stages, &settings, stored).unwrap().aligner);

    let checkpoints = (HISTORY + 1..HISTORY + 1000).map(|checkpoint| {
        let saved = Event::Saved { stage: "scan".into(), checkpoint, positions: vec![] };
        [Event::Begin { now: Micros(0) }, saved, Event::ManifestStored(checkpoint)]
    });
    let (_, checkpoint) =
        best_time(checkpoints, |events| events.map(|event| aligner.report(&event).unwrap()));
    (restart, checkpoint)
}

#[test]
fn keeping_a_long_history_slows_neither_a_restart_nor_a_checkpoint() {
    let manifest = |checkpoint| Manifest {
        checkpoint,
        version: 0,
        positions: [("scan".into(), vec![])].into(),
    };
    let stored = Stored { manifests: (1..=HISTORY).map(manifest).collect(), checkpoints: vec![] };

    let (short, long) = (times(&stored, 1), times(&stored, HISTORY as usize));
    assert!(long.0 < short.0 * 10 && long.1 < short.1 * 10, "{long:?}, against {short:?}");
}
