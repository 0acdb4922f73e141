//! A run changes no other folder, whatever becomes of its path and whatever links it meets.

use crate::support::*;
use std::io::{BufRead, BufReader};
use std::os::unix::fs::symlink;
use std::path::PathBuf;
use std::process::{Child, Command, Stdio};
use std::time::Duration;
use std::{fs, thread};

/// Holds a run still while a test changes what's around it.
fn while_stopped<T>(run: &Child, change: impl FnOnce() -> T) -> T {
    let signal = |name: &str| {
        let script = format!("kill -{name} {}", run.id());
        assert!(Command::new("sh").args(["-c", &script]).status().unwrap().success());
    };
    signal("STOP");
    let result = change();
    signal("CONT");
    result
}

/// Returns a site in which live/current leads, by two links, to the crashed folder blue/demo.
fn linked_site(name: &str) -> PathBuf {
    let site = new_folder(name);
    let demo = crashed_folder(&format!("{name}/blue/demo"));
    symlink(demo, site.join("blue/current")).unwrap();
    symlink(site.join("blue"), site.join("live")).unwrap();
    site
}

#[test]
fn a_run_whose_folder_is_removed_stops_and_does_not_create_it_again() {
    let folder = new_folder("removed");
    let run = waiting_run(&folder);
    fs::remove_dir_all(&folder).unwrap();

    assert_eq!(prompt_ending(run), (Some(1), format!("{} was removed\n", folder.display())));
    assert!(!folder.exists());
}

#[test]
fn a_run_whose_folder_is_removed_leaves_a_new_one_of_that_name_alone() {
    let folder = new_folder("replaced");
    let run = waiting_run(&folder);
    fs::remove_dir_all(&folder).unwrap();
    finish(&folder, &[SECOND]);
    let before = contents(&folder);

    assert_eq!(prompt_ending(run).0, Some(1));
    assert_eq!(contents(&folder), before);
    finish(&folder, &[SECOND]);
}

#[test]
fn a_run_whose_folder_is_renamed_finishes_there() {
    let (folder, old) = (new_folder("renamed"), new_folder("renamed-old"));
    let run = waiting_run(&folder);
    fs::rename(&folder, &old).unwrap();
    finish(&folder, &[SECOND]);
    let before = contents(&folder);

    assert_eq!(prompt_ending(run), (Some(0), String::new()));
    assert_eq!(contents(&folder), before);
    assert!(finish(&old, &[]).contains("at offsets [200, 200]"));
}

#[test]
fn a_run_whose_link_is_repointed_finishes_where_it_started() {
    let site = new_folder("repointed");
    let [blue, green, current] = ["blue", "green", "current"].map(|name| site.join(name));
    finish(&green, &[SECOND]);
    let before = contents(&green);
    fs::create_dir(&blue).unwrap();
    symlink(&blue, &current).unwrap();

    let run = waiting_run(&current);
    fs::remove_file(&current).unwrap();
    symlink(&green, &current).unwrap();

    assert_eq!(prompt_ending(run), (Some(0), String::new()));
    assert_eq!(contents(&green), before);
    assert!(finish(&blue, &[]).contains("at offsets [200, 200]"));
}

#[test]
fn whatever_becomes_of_its_path_a_run_changes_no_other_folder() {
    // A part of the path, and where the run's folder is once that has been renamed or removed.
    let changes = [
        ("live", Some("blue/demo")),
        ("blue/current", Some("blue/demo")),
        ("blue", Some("old/demo")),
        ("blue/demo", Some("old")),
        ("blue", None),
        ("blue/demo", None),
    ];
    for (part, home) in changes {
        for (millis, is_replaced) in [(0, true), (0, false), (27, true), (53, false), (80, true)] {
            let case = format!("{part} after {millis} ms, to {home:?}, replaced: {is_replaced}");
            let (site, spare) = (linked_site("site"), linked_site("spare"));
            let path = site.join("live/current");
            let mut run =
                parcels(&path).stdout(Stdio::piped()).stderr(Stdio::piped()).spawn().unwrap();
            BufReader::new(run.stdout.as_mut().unwrap()).lines().next();
            thread::sleep(Duration::from_millis(millis));

            let found = || path.exists().then(|| contents(&path));
            let (had_finished, before) = while_stopped(&run, || {
                let ledger = fs::read_to_string(path.join("ledger.txt")).unwrap();
                fs::rename(site.join(part), site.join("old")).unwrap();
                if home.is_none() {
                    // A write that was already under way may spoil the first try.
                    let remove = || fs::remove_dir_all(site.join("old"));
                    remove().or_else(|_| remove()).unwrap();
                }
                if is_replaced {
                    fs::rename(spare.join(part), site.join(part)).unwrap();
                }
                (ledger.lines().count() == 400, found())
            });

            let (code, complaint) = prompt_ending(run);
            assert!(found() == before, "{case}: it changed another folder");
            assert_eq!(site.join(part).exists(), is_replaced, "{case}");
            match home {
                Some(home) => {
                    assert_eq!((code, &complaint[..]), (Some(0), ""), "{case}");
                    assert!(finish(&site.join(home), &[]).contains("[200, 200]"), "{case}");
                }
                // Only on a very busy machine is the removal too late to stop it.
                None => assert!(code == Some(1) || had_finished, "{case}: {code:?}"),
            }
        }
    }
}

#[test]
fn a_start_is_refused_if_the_ledger_is_a_link() {
    let folder = crashed_folder("linked-ledger");
    let (ledger, elsewhere) = (folder.join("ledger.txt"), new_folder("linked-ledger-backup"));
    fs::create_dir(&elsewhere).unwrap();
    fs::hard_link(&ledger, elsewhere.join("ledger.txt")).unwrap();
    let before = contents(&folder);

    assert_eq!(refusal(&folder), format!("{} is a link, or has another name\n", ledger.display()));
    assert_eq!(contents(&folder), before);
}

#[test]
fn no_link_in_its_folder_leads_a_run_to_change_another() {
    // The run abandons checkpoint 1, and saves 2. The other folder has 5, and an empty ledger.
    let links = [
        ("ledger.txt", "ledger.txt"),
        ("ledger.txt", "absent.txt"),
        ("1", "5"),
        ("2", "5"),
        ("2/count.draft", "5/count"),
        ("2/manifest.draft", "5/manifest"),
    ];
    let try_link = |name: &str, target: &str, is_hard: bool, is_late: bool| {
        let case = format!("linked-{name}-{target}-{is_hard}-{is_late}").replace('/', "-");
        let (folder, other) = (new_folder(&case), crashed_folder(&format!("{case}-other")));
        plant(&other.join("ledger.txt"), "");
        let before = contents(&other);
        let (link, target) = (folder.join(name), other.join(target));
        if is_hard && !target.is_file() {
            return;
        }

        let waiting = is_late.then(|| waiting_run(&folder));
        fs::create_dir_all(link.parent().unwrap()).unwrap();
        if is_hard { fs::hard_link(target, link) } else { symlink(target, link) }.unwrap();
        prompt_ending(waiting.unwrap_or_else(|| spawn(&mut parcels(&folder))));
        assert!(contents(&other) == before, "{case}: it changed another folder");
    };

    thread::scope(|scope| {
        for (name, target) in links {
            for (is_hard, is_late) in [(false, false), (false, true), (true, false), (true, true)] {
                scope.spawn(move || try_link(name, target, is_hard, is_late));
            }
        }
    });
}
