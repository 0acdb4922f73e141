//! The second version takes over from the first, and both from a sample that had no checksums.

use crate::support::*;
use std::fs;
use std::time::Duration;

#[test]
fn a_deploy_survives_crashes_and_then_the_first_version_is_refused() {
    let folder = new_folder("deploy");
    finish(&folder, &[]);
    crash(&folder, &[SECOND, "crash-before-manifest"]);
    crash(&folder, &[SECOND, "crash-before-commit"]);
    finish(&folder, &[SECOND]);

    let before = contents(&folder);
    assert_eq!(refusal(&folder), "count is in the pipeline, but not in its latest checkpoint\n");
    assert_eq!(contents(&folder), before);
}

#[test]
fn a_deploy_commits_the_lines_that_the_first_version_was_holding() {
    let folder = crashed_folder("deploy-held");
    crash(&folder, &[SECOND, "crash-after-commit"]);
    assert_eq!(fs::read_to_string(folder.join("ledger.txt")).unwrap(), format!("{RELEASED}{HELD}"));
    assert!(finish(&folder, &[SECOND]).contains("checkpoint 5, at offsets [2, 2, 0]"));
}

#[test]
fn a_deploy_takes_over_from_a_first_version_that_stopped_partway() {
    let folder = new_folder("deploy-partway");
    kill_after(&folder, 2, Duration::ZERO);
    crash(&folder, &["crash-before-commit"]);
    crash(&folder, &[SECOND, "crash-before-manifest"]);
    crash(&folder, &[SECOND, "crash-before-commit"]);
    finish(&folder, &[SECOND]);
}

#[test]
fn the_first_version_can_come_back_until_the_second_stores_a_manifest() {
    let folder = crashed_folder("rollback");
    crash(&folder, &[SECOND, "crash-before-manifest"]);
    assert!(folder.join("6/tally").exists());
    assert!(finish(&folder, &[]).starts_with("resuming from checkpoint 5,"));
}

#[test]
fn the_second_version_can_start_in_an_empty_folder() {
    for fault in CRASHES {
        let folder = new_folder(&format!("second-{fault}"));
        crash(&folder, &[SECOND, fault]);
        finish(&folder, &[SECOND]);
    }
}

#[test]
fn a_missing_marker_only_costs_a_deploy_its_first_checkpoint() {
    let printed = finish(&crashed_folder("deploy-missing-marker"), &[SECOND, "missing-marker"]);
    let expected = r#"checkpoint 6: abandoned, TimedOut { unsaved_stages: ["south", "tally"] }"#;
    assert_eq!(printed.lines().nth(2), Some(expected));
}

#[test]
fn both_versions_go_on_from_a_folder_whose_snapshot_has_no_checksum() {
    let line = |n: u64| format!("{} {}-{}\n", n + 1, ["north", "south"][n as usize % 2], n / 2);
    let whole: String = (0..400).map(line).collect();
    let first = r#"{"manifest":{"checkpoint":1,"positions":{"count":[],"north":[{"partition":"scans","offset":0}],"south":[{"partition":"scans","offset":0}]}},"crc32":"a965b365"}"#;
    let last = r#"{"manifest":{"checkpoint":10,"positions":{"count":[],"north":[{"partition":"scans","offset":200}],"south":[{"partition":"scans","offset":200}]}},"crc32":"f14fa156"}"#;
    let last_count = "400\n5244\n399 north-199\n400 south-199\n";

    // What the earlier sample left after each of its three crashes, and when it had finished.
    let folders: [&[(&str, &str)]; 4] = [
        &[("1/count", "0\n0\n")],
        &[("1/count", "0\n0\n"), ("1/manifest", first)],
        &[("1/count", "0\n0\n"), ("1/manifest", first), ("ledger.txt", "")],
        &[("10/count", last_count), ("10/manifest", last), ("ledger.txt", &whole)],
    ];
    for files in folders {
        let folder = new_folder("unchecked");
        for (name, text) in files {
            plant(&folder.join(name), text);
        }
        finish(&folder, &[]);
        finish(&folder, &[SECOND]);
    }
}
