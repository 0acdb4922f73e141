//! The sample takes any folder's name, and answers what it doesn't know with the usage message.

use crate::support::*;
use std::ffi::OsStr;
use std::fs;
use std::os::unix::ffi::OsStrExt;
use std::process::Command;

#[test]
fn the_option_may_come_first_and_the_folder_is_created_with_its_parents() {
    let site = new_folder("nested");
    fs::create_dir(&site).unwrap();
    let mut command = Command::new(env!("CARGO_BIN_EXE_parcels"));
    let run = spawn(command.args([SECOND, "a/b"]).current_dir(&site));
    assert_eq!(ending(run), (Some(0), String::new()));
    assert_eq!(fs::read_to_string(site.join("a/b/ledger.txt")).unwrap().lines().count(), 600);
}

#[test]
fn a_folder_whose_name_is_not_utf8_is_like_any_other() {
    let folder = new_folder("latin-1").join(OsStr::from_bytes(b"d\xe9p\xf4t"));
    finish(&folder, &[]);
    finish(&folder, &[SECOND]);
    assert_eq!(fs::read_dir(folder.parent().unwrap()).unwrap().count(), 1);
}

#[test]
fn too_few_or_too_many_arguments_get_the_usage_message_and_create_nothing() {
    let site = new_folder("usage");
    fs::create_dir(&site).unwrap();
    for args in [&[][..], &[SECOND], &["x", "missing-marker", "crash-after-commit"]] {
        let mut command = Command::new(env!("CARGO_BIN_EXE_parcels"));
        let (code, complaint) = ending(spawn(command.args(args).current_dir(&site)));
        assert!(complaint.starts_with("usage: parcels FOLDER"), "{complaint}");
        assert_eq!((code, fs::read_dir(&site).unwrap().count()), (Some(1), 0));
    }
}

#[test]
fn an_unknown_fault_gets_the_usage_message_even_if_its_name_is_not_utf8() {
    let folder = new_folder("unknown-fault");
    for fault in [&b"unknown"[..], b"\xe9", b"missing-marker\xe9"] {
        let (code, complaint) = ending(spawn(parcels(&folder).arg(OsStr::from_bytes(fault))));
        assert!(complaint.starts_with("usage: parcels FOLDER"), "{complaint}");
        assert_eq!((code, folder.exists()), (Some(1), false));
    }
}
