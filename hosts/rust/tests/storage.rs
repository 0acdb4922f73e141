//! Calls the sample's storage directly, for what a test can't time from outside a run.

#[allow(dead_code)]
#[path = "../src/storage.rs"]
mod storage;

use std::{fs, path::Path};

type Result<T> = std::result::Result<T, Box<dyn std::error::Error>>;

#[test]
fn a_commit_leaves_no_hole_in_a_ledger_that_shrinks_during_a_run() -> Result<()> {
    let folder = Path::new(env!("CARGO_TARGET_TMPDIR")).join("shrinking");
    let ledger = folder.join("ledger.txt");
    let storage = storage::Storage::open(folder)?;

    let released = "1 north-0\n";
    for size in 0..released.len() {
        fs::write(&ledger, &released[..size])?;
        assert!(storage.publish(released.len() as u64, "2 south-0\n").is_err());
        assert_eq!(fs::read_to_string(&ledger)?, released[..size]);
    }
    Ok(())
}
