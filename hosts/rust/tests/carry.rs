//! Carrying positions mustn't slow down a stage that has very many.

mod timing;

use std::time::Duration;
use stet_aligner::stet::Micros;
use stet_aligner::{start, Action, Event, Manifest, Position, Settings, Stage, Stored};
use timing::best_time;

fn depots(numbers: impl Iterator<Item = u64>, offset: u64) -> Vec<Position> {
    numbers.map(|n| Position { partition: format!("depot-{n}"), offset }).collect()
}

/// Returns the time for a restart, and a checkpoint in which the first half of the depots is quiet.
fn time_with(partitions: u64) -> Duration {
    let stages = [Stage { name: "scan".into(), inputs: vec![] }];
    let settings = Settings { carry_positions: true, ..Settings::with_defaults(Micros(1)) };
    let positions = [("scan".into(), depots(0..partitions, 1))].into();
    let manifests = vec![Manifest { checkpoint: 1, version: 0, positions }];
    let (quiet, busy) = (depots(0..partitions / 2, 1), depots(partitions / 2..partitions, 2));
    let saved = Event::Saved { stage: "scan".into(), checkpoint: 2, positions: busy.clone() };
    let stored = Stored { manifests, checkpoints: vec![] };

    let ((_aligner, actions), time) = best_time(0..3, |_| {
        let mut aligner = start(&stages, &settings, &stored).unwrap().aligner;
        aligner.report(&Event::Begin { now: Micros(0) }).unwrap();
        let actions = aligner.report(&saved).unwrap();
        aligner.report(&Event::ManifestStored(2)).unwrap();
        (aligner, actions)
    });

    let [Action::StoreManifest(manifest)] = &actions[..] else { panic!("no manifest") };
    assert!(manifest.positions["scan"] == [busy, quiet].concat());
    time
}

#[test]
fn the_setting_is_off_by_default() {
    assert!(!Settings::with_defaults(Micros(1)).carry_positions);
}

#[test]
fn the_time_for_each_partition_does_not_grow_with_their_number() {
    let (few, many) = (time_with(500), time_with(200_000));
    assert!(many / 200_000 < few / 500 * 20, "{many:?}, against {few:?}");
}
