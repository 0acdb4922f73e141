//! Makes the folders that the tests run in, and reads them back.

use std::collections::BTreeMap;
use std::fs;
use std::path::{Path, PathBuf};

// At one checkpoint, the counter had released two lines and was holding two more.
pub const RELEASED: &str = "1 north-0\n2 south-0\n";
pub const HELD: &str = "3 north-1\n4 south-1\n";

pub fn new_folder(name: &str) -> PathBuf {
    let folder = Path::new(env!("CARGO_TARGET_TMPDIR")).join(name);
    if folder.exists() {
        fs::remove_dir_all(&folder).unwrap();
    }
    folder
}

pub fn plant(file: &Path, text: &str) {
    fs::create_dir_all(file.parent().unwrap()).unwrap();
    fs::write(file, text).unwrap();
}

/// Returns a folder as it's left by a crash just before HELD is committed.
pub fn crashed_folder(name: &str) -> PathBuf {
    let manifest = r#"{"checkpoint": 5, "positions": {"count": [],
        "north": [{"partition": "scans", "offset": 2}],
        "south": [{"partition": "scans", "offset": 2}]}}"#;
    let folder = new_folder(name);
    plant(&folder.join("5/manifest"), manifest);
    plant(&folder.join("5/count"), &format!("4\n{}\n{HELD}", RELEASED.len()));
    plant(&folder.join("ledger.txt"), RELEASED);
    folder
}

/// Returns a folder and everything in it, with what each file holds.
pub fn contents(path: &Path) -> BTreeMap<PathBuf, Option<Vec<u8>>> {
    if path.is_file() {
        return [(path.into(), Some(fs::read(path).unwrap()))].into();
    }
    let inside = fs::read_dir(path).unwrap().flat_map(|entry| contents(&entry.unwrap().path()));
    inside.chain([(path.into(), None)]).collect()
}
