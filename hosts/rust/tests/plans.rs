//! Starts pipelines with large plans, each of which has to be answered in about a second.

use std::time::{Duration, Instant};
use stet_aligner::stet::{Error, Micros};
use stet_aligner::{
    start_with_plan, CannotResume, Change, Manifest, Plan, Position, Settings, Stage, Start,
    StartWithPlanFailure, Stored,
};

const CHANGES: u64 = 200_000;

/// Leaves room for a busy machine. Going through the plan for each change would take minutes.
const TIME_LIMIT: Duration = Duration::from_secs(10);

fn name(prefix: &str, n: u64) -> String {
    format!("{prefix}-{n}")
}

fn position(n: u64) -> Position {
    Position { partition: name("depot", n), offset: n }
}

fn deploy(
    stored: impl IntoIterator<Item = (String, Vec<Position>)>,
    stages: impl IntoIterator<Item = String>,
    changes: impl IntoIterator<Item = Change>,
) -> Result<Start, Error<StartWithPlanFailure>> {
    let manifest = Manifest { checkpoint: 12, version: 0, positions: stored.into_iter().collect() };
    let stored = Stored { manifests: vec![manifest], checkpoints: vec![12] };
    let stages: Vec<_> = stages.into_iter().map(|name| Stage { name, inputs: vec![] }).collect();
    let plan = Plan { version: 1, changes: changes.into_iter().collect() };
    let settings = Settings { timeout: Micros(1), keep: 1, carry_positions: false };

    let clock = Instant::now();
    let answer = start_with_plan(&stages, &settings, &stored, Some(&plan));
    let time = clock.elapsed();
    println!("answered in {time:?}");
    assert!(time < TIME_LIMIT);
    answer
}

fn many_stages() -> impl Iterator<Item = (String, Vec<Position>)> {
    (0..CHANGES).map(|n| (name("old", n), vec![position(n)]))
}

fn many_partitions(stage: &str) -> (String, Vec<Position>) {
    (stage.into(), (0..CHANGES).map(position).collect())
}

#[test]
fn every_stage_is_renamed() {
    let renames = (0..CHANGES).map(|n| Change::Rename { from: name("old", n), to: name("new", n) });
    let started = deploy(many_stages(), (0..CHANGES).map(|n| name("new", n)), renames).unwrap();
    for n in 0..CHANGES {
        let assignment = &started.assignments[&name("new", n)];
        assert_eq!(assignment.snapshots, [name("old", n)]);
        assert_eq!(assignment.positions, [position(n)]);
    }
}

#[test]
fn every_stage_is_merged_into_one() {
    let renames = (0..CHANGES).map(|n| Change::Rename { from: name("old", n), to: "all".into() });
    let all = &deploy(many_stages(), ["all".into()], renames).unwrap().assignments["all"];
    assert!(all.snapshots.len() as u64 == CHANGES && all.snapshots.is_sorted());
    assert!(all.positions.iter().map(|at| name("old", at.offset)).eq(all.snapshots.clone()));
}

#[test]
fn a_stage_is_split_into_many() {
    let added = (0..CHANGES / 2).map(|n| name("new", n));
    let moves = (0..CHANGES / 2).map(|n| Change::Move {
        from: "scan".into(),
        partition: name("depot", n),
        to: name("new", n),
    });
    let (stages, changes) = (added.clone().chain(["scan".into()]), added.map(Change::Add));
    let started = deploy([many_partitions("scan")], stages, changes.chain(moves)).unwrap();
    assert_eq!(started.assignments["new-7"].positions, [position(7)]);
    assert_eq!(started.assignments["scan"].positions.len() as u64, CHANGES / 2);
}

#[test]
fn the_one_position_that_is_left_out_is_named() {
    let retirements =
        (1..CHANGES).map(|n| Change::Retire { from: "north".into(), partition: name("depot", n) });
    let changes = retirements.chain([Change::Remove("north".into())]);
    let stored = [many_partitions("north"), ("south".into(), vec![])];
    let error = deploy(stored, ["south".into()], changes).unwrap_err();
    assert_eq!(error.to_string(), "the position of north in depot-0 would be lost");
}

#[test]
fn the_first_of_many_clashes_is_named() {
    let moves = (0..CHANGES).rev().map(|n| Change::Move {
        from: "north".into(),
        partition: name("depot", n),
        to: "south".into(),
    });
    let stored = ["north", "south"].map(many_partitions);
    let error = deploy(stored, ["north".into(), "south".into()], moves).unwrap_err();
    let clash = CannotResume::PartitionClash { stage: "south".into(), partition: "depot-0".into() };
    assert!(
        matches!(error, Error::Failed(StartWithPlanFailure::CannotResume(why)) if why == clash)
    );
}
