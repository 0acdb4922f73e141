//! Calls the library directly, as a pipeline's own code would.

use stet_aligner::stet::{Error, Micros};
use stet_aligner::{
    start, start_with_plan, Action, Aligner, Change, Event, Input, Manifest, Plan, Position,
    Refusal, Settings, Stage, StartFailure, StartWithPlanFailure, Stored,
};

const SETTINGS: Settings =
    Settings { timeout: Micros(10_000_000), keep: 1, carry_positions: false };

fn stage(name: &str, inputs: &[&str]) -> Stage {
    Stage { name: name.into(), inputs: inputs.iter().map(|&from| from.into()).collect() }
}

fn input(stage: &str, from: &str) -> Input {
    Input { stage: stage.into(), from: from.into() }
}

fn marker(stage: &str, from: &str, checkpoint: u64) -> Event {
    Event::MarkerArrived { input: input(stage, from), checkpoint }
}

fn depots() -> [Stage; 3] {
    [stage("north", &[]), stage("south", &[]), stage("count", &["north", "south"])]
}

/// Returns storage that holds checkpoint 12 of the depots.
fn twelve() -> Stored {
    let at = |partition: &str, offset| Position { partition: partition.into(), offset };
    let positions = [
        ("count".into(), vec![]),
        ("north".into(), vec![at("d2", 900), at("d1", 1200)]),
        ("south".into(), vec![at("d3", 50)]),
    ];
    let manifest = Manifest { checkpoint: 12, version: 0, positions: positions.into() };
    Stored { manifests: vec![manifest], checkpoints: vec![12] }
}

/// Returns an aligner whose first checkpoint has just begun.
fn begun(stages: &[Stage]) -> Aligner {
    let mut aligner = start(stages, &SETTINGS, &Stored::default()).unwrap().aligner;
    aligner.report(&Event::Begin { now: Micros(0) }).unwrap();
    aligner
}

#[test]
fn an_early_marker_pauses_its_input() {
    let mut aligner = begun(&depots());
    let north = input("count", "north");
    let save = Action::Save { stage: "count".into(), checkpoint: 1 };

    let actions = aligner.report(&marker("count", "north", 1)).unwrap();
    assert_eq!(actions, [Action::Pause(north.clone())]);
    let actions = aligner.report(&marker("count", "south", 1)).unwrap();
    assert_eq!(actions, [save, Action::Resume(north)]);
}

#[test]
fn a_refusal_has_a_case_and_a_message() {
    let error = begun(&depots()).report(&marker("count", "north", 2)).unwrap_err();
    assert!(matches!(error, Error::Failed(Refusal::NotBegun(2))));
    assert_eq!(error.to_string(), "checkpoint 2 hasn't begun");
}

#[test]
fn each_way_to_start_has_its_own_type_of_error_with_a_message() {
    let error: Error<StartFailure> = start(&[], &SETTINGS, &twelve()).unwrap_err();
    assert_eq!(error.to_string(), "the pipeline has no stages");

    let message = |stages: &[Stage], version, changes| {
        let plan = Plan { version, changes };
        let error: Error<StartWithPlanFailure> =
            start_with_plan(stages, &SETTINGS, &twelve(), Some(&plan)).unwrap_err();
        error.to_string()
    };
    assert_eq!(message(&[], 1, vec![]), "the pipeline has no stages");
    assert_eq!(
        message(&depots(), 2, vec![]),
        "the plan doesn't follow the latest checkpoint's version, 0"
    );
    assert_eq!(
        message(&depots(), 0, vec![Change::Remove("north".into())]),
        "the plan's change at index 0 can't be made"
    );
}

#[test]
fn an_event_that_comes_too_early_is_told_why() {
    let mut aligner = start(&depots(), &SETTINGS, &twelve()).unwrap().aligner;
    let begin = Event::Begin { now: Micros(0) };
    aligner.report(&begin).unwrap();

    let mut message = |event| aligner.report(&event).unwrap_err().to_string();
    assert_eq!(message(begin), "checkpoint 13 is still under way");
    let saved = Event::Saved { stage: "count".into(), checkpoint: 13, positions: vec![] };
    assert_eq!(message(saved), "count wasn't told to save checkpoint 13");
}

/// Every reader hears from every source, so a checkpoint takes a million markers.
#[test]
fn a_wide_shuffle_completes() {
    let sources: Vec<_> = (0..1000).map(|n| format!("source-{n}")).collect();
    let mut stages: Vec<_> = sources.iter().map(|name| stage(name, &[])).collect();
    stages
        .extend((0..1000).map(|n| Stage { name: format!("reader-{n}"), inputs: sources.clone() }));
    let mut aligner = begun(&stages);

    for Stage { name, inputs } in &stages {
        for from in inputs {
            aligner.report(&marker(name, from, 1)).unwrap();
        }
        aligner
            .report(&Event::Saved { stage: name.clone(), checkpoint: 1, positions: vec![] })
            .unwrap();
    }
    assert_eq!(aligner.report(&Event::ManifestStored(1)).unwrap(), [Action::Commit(1)]);
}

/// A manifest that could be written but not read would leave a pipeline unable to restart.
#[test]
fn a_long_chain_restarts_from_its_large_manifest() {
    let mut stages = vec![stage("0", &[])];
    stages.extend((1..100_000).map(|n| stage(&n.to_string(), &[&(n - 1).to_string()])));
    let mut aligner = begun(&stages);

    let mut actions = Vec::new();
    for Stage { name, inputs } in &stages {
        for from in inputs {
            aligner.report(&marker(name, from, 1)).unwrap();
        }
        let positions =
            vec![Position { partition: format!("dépôt \"{name}\""), offset: u64::MAX }];
        let saved = Event::Saved { stage: name.clone(), checkpoint: 1, positions };
        actions = aligner.report(&saved).unwrap();
    }

    let [Action::StoreManifest(manifest)] = &actions[..] else { panic!("no manifest") };
    let manifests = vec![Manifest::decode(manifest.encode().unwrap().as_bytes()).unwrap()];
    let restart = start(&stages, &SETTINGS, &Stored { manifests, checkpoints: vec![1] }).unwrap();
    assert!(restart.resume_from.as_ref() == Some(manifest));
    assert_eq!(restart.actions, [Action::Commit(1)]);
}

#[test]
fn a_time_that_is_out_of_range_is_rejected_and_the_checkpoint_goes_on() {
    let mut aligner = begun(&depots());
    let tick = Event::Tick { now: Micros(i64::MAX) };
    assert!(matches!(aligner.report(&tick), Err(Error::Call(_))));

    let actions = aligner.report(&marker("count", "north", 1)).unwrap();
    assert_eq!(actions, [Action::Pause(input("count", "north"))]);
}

#[test]
fn settings_that_could_not_work_are_rejected() {
    for settings in [Settings { keep: 0, ..SETTINGS }, Settings { timeout: Micros(0), ..SETTINGS }]
    {
        assert!(matches!(start(&depots(), &settings, &Stored::default()), Err(Error::Call(_))));
    }
}
