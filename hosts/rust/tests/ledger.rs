//! Calls the sample's ledger directly, for what a test can't time from outside a run.

#[allow(dead_code)]
#[path = "../src/folder.rs"]
mod folder;
#[allow(dead_code)]
#[path = "../src/ledger.rs"]
mod ledger;

use folder::Folder;
use ledger::Ledger;
use std::{fs, path::Path};

type Result<T> = std::result::Result<T, Box<dyn std::error::Error>>;

#[test]
fn a_commit_leaves_no_hole_in_a_ledger_that_shrinks_during_a_run() -> Result<()> {
    let path = Path::new(env!("CARGO_TARGET_TMPDIR")).join("shrinking");
    let file = path.join("ledger.txt");
    let folder = Folder::open(path)?;
    let ledger = Ledger::new(&folder);

    let released = "1 north-0\n";
    for size in 0..released.len() {
        fs::write(&file, &released[..size])?;
        assert!(ledger.publish(released.len() as u64, "2 south-0\n").is_err());
        assert_eq!(fs::read_to_string(&file)?, released[..size]);
    }
    Ok(())
}
