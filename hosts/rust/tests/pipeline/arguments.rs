//! The sample takes any folder's name, and answers what it doesn't know with the usage message.

use crate::support::*;
use std::ffi::OsStr;
use std::fs;
use std::os::unix::ffi::OsStrExt;
use std::path::Path;
use std::process::Command;

/// Runs the sample with just these arguments, from inside a new folder.
fn run_from(site: &Path, args: &[&str]) -> (Option<i32>, String) {
    fs::create_dir(site).unwrap();
    ending(spawn(Command::new(env!("CARGO_BIN_EXE_parcels")).args(args).current_dir(site)))
}

#[test]
fn the_option_may_come_first_and_the_folder_is_created_with_its_parents() {
    let site = new_folder("nested");
    assert_eq!(run_from(&site, &[SECOND, "a/b"]), (Some(0), String::new()));
    assert_eq!(fs::read_to_string(site.join("a/b/ledger.txt")).unwrap().lines().count(), 600);
}

#[test]
fn a_folder_whose_name_is_not_utf8_is_like_any_other() {
    let folder = new_folder("latin-1").join(OsStr::from_bytes(b"d\xe9p\xf4t"));
    finish(&folder, &[]);
    finish(&folder, &[SECOND]);
    assert_eq!(fs::read_dir(folder.parent().unwrap()).unwrap().count(), 1);
}

#[test]
fn too_few_or_too_many_arguments_get_the_usage_message_and_create_nothing() {
    for args in [&[][..], &[SECOND], &["x", "missing-marker", "crash-after-commit"]] {
        let site = new_folder("usage");
        let (code, complaint) = run_from(&site, args);
        assert!(complaint.starts_with("usage: parcels FOLDER"), "{complaint}");
        assert_eq!((code, fs::read_dir(&site).unwrap().count()), (Some(1), 0));
    }
}

#[test]
fn an_unknown_fault_gets_the_usage_message_even_if_its_name_is_not_utf8() {
    let folder = new_folder("unknown-fault");
    for fault in [&b"unknown"[..], b"\xe9", b"missing-marker\xe9"] {
        let (code, complaint) = ending(spawn(parcels(&folder).arg(OsStr::from_bytes(fault))));
        assert!(complaint.starts_with("usage: parcels FOLDER"), "{complaint}");
        assert_eq!((code, folder.exists()), (Some(1), false));
    }
}
