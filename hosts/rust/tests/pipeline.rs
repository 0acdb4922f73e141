//! Runs the built pipeline, whose threads share one aligner, on real files.

use std::fs;
use std::path::{Path, PathBuf};
use std::process::Command;

fn new_folder(name: &str) -> PathBuf {
    let folder = Path::new(env!("CARGO_TARGET_TMPDIR")).join(name);
    if folder.exists() {
        fs::remove_dir_all(&folder).unwrap();
    }
    folder
}

fn parcels(folder: &Path) -> Command {
    let mut command = Command::new(env!("CARGO_BIN_EXE_parcels"));
    command.arg(folder);
    command
}

/// Runs the pipeline to its end, checks what it leaves, and returns what it printed.
fn finish(folder: &Path, args: &[&str]) -> String {
    let output = parcels(folder).args(args).output().unwrap();
    assert!(output.status.success(), "{output:?}");

    let ledger = fs::read_to_string(folder.join("ledger.txt")).unwrap();
    let (counts, ids): (Vec<_>, Vec<_>) =
        ledger.lines().map(|line| line.split_once(' ').unwrap()).unzip();
    assert_eq!(counts, (1..=400).map(|count| count.to_string()).collect::<Vec<_>>());
    for depot in ["north", "south"] {
        let found: Vec<_> = ids.iter().copied().filter(|id| id.starts_with(depot)).collect();
        assert_eq!(found, (0..200).map(|n| format!("{depot}-{n}")).collect::<Vec<_>>());
    }

    assert_eq!(fs::read_dir(folder).unwrap().count(), 2, "the ledger and one checkpoint");
    String::from_utf8(output.stdout).unwrap()
}

#[test]
fn every_parcel_is_counted_once_even_if_the_pipeline_runs_again() {
    let folder = new_folder("plain");
    finish(&folder, &[]);
    assert!(finish(&folder, &[]).contains("at offsets [200, 200]"));
}
