//! Looking for a repeated partition mustn't slow down a stage that has very many.

mod timing;

use std::time::Duration;
use stet_aligner::stet::{Error, Micros};
use stet_aligner::{start, Aligner, Event, Position, Refusal, Settings, Stage, Stored};
use timing::best_time;

fn begun() -> Aligner {
    let stages = [Stage { name: "scan".into(), inputs: vec![] }];
    let settings = Settings { timeout: Micros(1), keep: 1, carry_positions: false };
    let mut aligner = start(&stages, &settings, &Stored::default()).unwrap().aligner;
    aligner.report(&Event::Begin { now: Micros(0) }).unwrap();
    aligner
}

fn saved(depots: impl Iterator<Item = u64>) -> Event {
    let positions = depots.map(|n| Position { partition: format!("depot-{n}"), offset: n });
    Event::Saved { stage: "scan".into(), checkpoint: 1, positions: positions.collect() }
}

/// Returns the time for a `Saved` that lists this many partitions.
fn time_with(partitions: u64) -> Duration {
    let event = saved(0..partitions);
    let mut aligners = [(); 5].map(|()| begun());
    best_time(&mut aligners, |aligner| aligner.report(&event).unwrap()).1
}

#[test]
fn the_time_for_each_partition_does_not_grow_with_their_number() {
    let (few, many) = (time_with(500), time_with(200_000));
    assert!(many / 200_000 < few / 500 * 20, "{many:?}, against {few:?}");
}

#[test]
fn a_repeat_at_the_end_of_a_long_report_is_named() {
    let error = begun().report(&saved((0..200_000).chain([7]))).unwrap_err();
    let refusal = Refusal::RepeatedPartition { stage: "scan".into(), partition: "depot-7".into() };
    assert!(matches!(&error, Error::Failed(found) if *found == refusal));
    assert_eq!(error.to_string(), "scan gave two positions for depot-7");
}
