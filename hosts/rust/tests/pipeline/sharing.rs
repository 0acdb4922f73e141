//! A run harms nothing in its folder that belongs to someone else, or to another run.

use crate::support::*;
use std::path::Path;
use std::time::Duration;
use std::{fs, thread};

fn in_use(folder: &Path) -> String {
    format!("another run is using {}\n", folder.display())
}

#[test]
fn a_folder_that_is_only_named_like_a_checkpoint_is_not_deleted() {
    let folder = new_folder("by-year");
    let invoices = folder.join("2026/invoices.csv");
    plant(&invoices, "precious");

    let complaint = refusal(&folder);
    assert_eq!(complaint, format!("{} isn't part of a checkpoint\n", invoices.display()));
    assert_eq!(fs::read_to_string(invoices).unwrap(), "precious");
}

#[test]
fn no_run_touches_a_file_that_the_pipeline_did_not_write() {
    for name in ["0", "1", "2026", "01", "+1", "-1", "1.txt", "notes"] {
        for rest in ["", "/notes", "/notes.draft", "/manifest.old", "/count/notes", "/old/count"] {
            let folder = new_folder("shared");
            let file = folder.join(format!("{name}{rest}"));
            plant(&file, "precious");

            // It stops only for a name that it could give to a checkpoint of its own.
            let is_in_the_way = ["0", "1", "2026"].contains(&name);
            let output = parcels(&folder).arg("crash-after-commit").output().unwrap();
            assert_eq!(fs::read_to_string(&file).ok().as_deref(), Some("precious"), "{file:?}");
            assert_eq!(output.status.code(), Some(if is_in_the_way { 1 } else { 9 }), "{file:?}");
        }
    }
}

#[test]
fn a_second_run_is_refused_while_the_first_is_going() {
    let folder = new_folder("twice");
    // The missing marker keeps whichever comes first going for three seconds.
    let runs = [(); 2].map(|()| spawn(parcels(&folder).arg("missing-marker")));
    let mut endings = runs.map(ending);
    endings.sort();
    assert_eq!(endings, [(Some(0), String::new()), (Some(1), in_use(&folder))]);
}

#[test]
fn runs_that_overlap_at_any_point_lose_and_repeat_nothing() {
    for gap in [0, 7, 19, 41].map(Duration::from_millis) {
        let folder = new_folder("overlapping");
        let runs = [(); 8].map(|()| {
            thread::sleep(gap);
            spawn(&mut parcels(&folder))
        });

        for (code, complaint) in runs.map(ending) {
            if code != Some(0) {
                assert_eq!((code, complaint), (Some(1), in_use(&folder)));
            }
        }
        finish(&folder, &[]);
    }
}
