//! A start is refused if the ledger, a manifest or a snapshot has been damaged.

use crate::support::*;
use std::fs;
use std::path::{Path, PathBuf};

/// Returns the folder of the latest complete checkpoint.
fn latest_checkpoint(folder: &Path) -> PathBuf {
    let names = fs::read_dir(folder).unwrap().map(|entry| entry.unwrap().file_name());
    let complete = names.filter(|name| folder.join(name).join("manifest").exists());
    let latest = complete.map(|name| name.to_str().unwrap().parse::<u64>().unwrap()).max();
    folder.join(latest.unwrap().to_string())
}

/// Expects a start to say that the snapshot is damaged, and to change nothing.
fn expect_damaged(folder: &Path, args: &[&str], snapshot: &Path, bytes: &[u8]) {
    fs::write(snapshot, bytes).unwrap();
    let before = contents(folder);
    let damaged = (Some(1), "the counter's snapshot is damaged\n".into());
    assert_eq!(ending(spawn(parcels(folder).args(args))), damaged, "{}", bytes.escape_ascii());
    assert!(contents(folder) == before, "{}", bytes.escape_ascii());
}

/// Changes each byte of the latest snapshot in turn, and cuts it short at each. Then puts it back.
fn damage_everywhere(folder: &Path, counter: &str, starts: &[&[&str]]) {
    let snapshot = latest_checkpoint(folder).join(counter);
    let written = fs::read(&snapshot).unwrap();
    for (at, &byte) in written.iter().enumerate() {
        // A near miss, another case, a byte that isn't UTF-8, a line's end and a digit.
        let others = [byte ^ 0x01, byte ^ 0x20, byte ^ 0x80, b'\n', b'0'];
        let others = others.into_iter().filter(|&other| other != byte);
        let changed = others.map(|other| [&written[..at], &[other], &written[at + 1..]].concat());
        for (n, damaged) in changed.chain([written[..at].to_vec()]).enumerate() {
            expect_damaged(folder, starts[(at + n) % starts.len()], &snapshot, &damaged);
        }
    }
    fs::write(snapshot, written).unwrap();
}

#[test]
fn a_restart_is_refused_if_the_ledger_is_gone() {
    let folder = crashed_folder("no-ledger");
    fs::remove_file(folder.join("ledger.txt")).unwrap();
    assert_eq!(refusal(&folder), "ledger.txt doesn't match the latest checkpoint\n");
}

#[test]
fn a_restart_that_would_lose_or_overwrite_lines_is_refused_and_changes_nothing() {
    let expect_refused = |name: &str, text: Option<&str>| {
        let folder = crashed_folder("damaged");
        match text {
            Some(text) => plant(&folder.join(name), text),
            None => fs::remove_file(folder.join(name)).unwrap(),
        }

        let before = contents(&folder);
        assert_eq!(ending(spawn(&mut parcels(&folder))).0, Some(1), "{name} is {text:?}");
        assert_eq!(contents(&folder), before);
    };

    for name in ["5/manifest", "5/count", "ledger.txt"] {
        let whole = fs::read_to_string(crashed_folder("whole").join(name)).unwrap();
        for size in 0..whole.len() {
            expect_refused(name, Some(&whole[..size]));
        }
        expect_refused(name, None);
    }
    expect_refused("ledger.txt", Some(&format!("{RELEASED}{HELD}5 north-2\n")));
}

#[test]
fn a_restart_is_refused_until_an_altered_manifest_is_put_back() {
    let folder = new_folder("altered");
    crash(&folder, &["crash-after-commit"]);
    let manifest = latest_checkpoint(&folder).join("manifest");

    let written = fs::read_to_string(&manifest).unwrap();
    let north = r#""north":[{"partition":"scans","offset":"#;
    let at = written.find(north).unwrap() + north.len();
    let other_digit = if written.as_bytes()[at] == b'1' { b'2' } else { b'1' };
    let not_utf8 = 0xb1;
    for byte in [other_digit, not_utf8] {
        let mut altered = written.clone().into_bytes();
        altered[at] = byte;
        fs::write(&manifest, altered).unwrap();

        let before = contents(&folder);
        let complaint = refusal(&folder);
        assert!(complaint.starts_with("the manifest is damaged: "), "{complaint}");
        assert_eq!(contents(&folder), before);
    }

    plant(&manifest, &written);
    assert!(finish(&folder, &[]).starts_with("resuming from checkpoint"));
}

#[test]
fn a_depot_whose_position_is_missing_does_not_start_again_from_the_beginning() {
    let folder = crashed_folder("no-position");
    let manifest = r#"{"checkpoint": 5, "positions": {"count": [], "north": [],
        "south": [{"partition": "scans", "offset": 2}]}}"#;
    plant(&folder.join("5/manifest"), manifest);
    assert_eq!(refusal(&folder), "the latest checkpoint lacks a depot's position\n");
}

#[test]
fn a_parcel_that_is_changed_in_a_snapshot_does_not_reach_the_ledger() {
    let folder = new_folder("changed-parcel");
    finish(&folder, &[]);
    let snapshot = latest_checkpoint(&folder).join("count");
    let written = fs::read_to_string(&snapshot).unwrap();

    let changed = written.strip_suffix("-199\n").unwrap().to_owned() + "-198\n";
    expect_damaged(&folder, &[], &snapshot, changed.as_bytes());
    plant(&snapshot, &written);
    finish(&folder, &[]);
}

#[test]
fn any_damage_to_the_snapshot_of_a_finished_run_is_refused() {
    let folder = new_folder("damage-finished");
    finish(&folder, &[]);
    damage_everywhere(&folder, "count", &[&[], &[SECOND]]);
    finish(&folder, &[]);
}

#[test]
fn any_damage_to_a_snapshot_that_was_never_committed_is_refused() {
    for folder in [new_folder("damage-first"), crashed_folder("damage-later")] {
        crash(&folder, &["crash-before-commit"]);
        damage_everywhere(&folder, "count", &[&[], &[SECOND]]);
        finish(&folder, &[]);
    }
}

#[test]
fn any_damage_to_a_snapshot_of_the_second_version_is_refused() {
    let folder = crashed_folder("damage-second");
    crash(&folder, &[SECOND, "crash-before-commit"]);
    for _ in ["crashed", "finished"] {
        damage_everywhere(&folder, "tally", &[&[SECOND]]);
        finish(&folder, &[SECOND]);
    }
}
