//! However a run of the first version ends, the next one counts each parcel once.

use crate::support::*;
use std::fs;
use std::time::Duration;

#[test]
fn every_parcel_is_counted_once_even_if_the_pipeline_runs_again() {
    let folder = new_folder("plain");
    finish(&folder, &[]);
    assert!(finish(&folder, &[]).contains("at offsets [200, 200]"));
}

#[test]
fn a_crash_at_any_step_of_a_checkpoint_loses_and_repeats_nothing() {
    for fault in CRASHES {
        let folder = new_folder(fault);
        crash(&folder, &[fault]); // In the very first checkpoint.
        kill_after(&folder, 4, Duration::ZERO);
        crash(&folder, &[fault]); // Partway through the parcels.
        assert!(finish(&folder, &[]).starts_with("resuming from checkpoint"));
    }
}

#[test]
fn being_killed_again_and_again_loses_and_repeats_nothing() {
    let folder = new_folder("killed");
    for millis in 20..32 {
        kill_after(&folder, 2, Duration::from_millis(millis));
    }
    finish(&folder, &[]);
}

#[test]
fn a_missing_marker_only_costs_one_checkpoint() {
    let printed = finish(&new_folder("missing-marker"), &["missing-marker"]);
    let expected = r#"checkpoint 1: abandoned, TimedOut { unsaved_stages: ["count", "south"] }"#;
    assert_eq!(printed.lines().next(), Some(expected));
}

#[test]
fn a_restart_finishes_a_commit_that_was_cut_short_anywhere() {
    for size in 0..=HELD.len() {
        let folder = crashed_folder("torn");
        let ledger = folder.join("ledger.txt");
        plant(&ledger, &format!("{RELEASED}{}", &HELD[..size]));

        crash(&folder, &["crash-after-commit"]);
        assert_eq!(fs::read_to_string(ledger).unwrap(), format!("{RELEASED}{HELD}"));
    }
}

#[test]
fn drafts_that_a_crash_left_are_cleared_away_and_their_number_is_not_used_again() {
    let folder = new_folder("drafts");
    plant(&folder.join("7/manifest.draft"), "junk");
    plant(&folder.join("7/tally.draft"), "junk");

    let printed = finish(&folder, &[]);
    let first_commit = printed.lines().find(|line| line.ends_with(" committed")).unwrap();
    assert!(first_commit.starts_with("checkpoint 8: "), "{printed}");
    assert!(!folder.join("7").exists());
    // The first version can lose a marker only of checkpoint 1.
    assert!(!finish(&folder, &["missing-marker"]).contains("abandoned"));
}
