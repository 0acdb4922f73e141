//! Runs the built pipeline, whose threads share one aligner, on real files.

use std::collections::BTreeMap;
use std::ffi::OsStr;
use std::io::{BufRead, BufReader};
use std::os::unix::ffi::OsStrExt;
use std::os::unix::fs::symlink;
use std::path::{Path, PathBuf};
use std::process::{Child, Command, Stdio};
use std::time::{Duration, Instant};
use std::{fs, thread};

// At one checkpoint, the counter had released two lines and was holding two more.
const RELEASED: &str = "1 north-0\n2 south-0\n";
const HELD: &str = "3 north-1\n4 south-1\n";

const SECOND: &str = "--second-version";

fn new_folder(name: &str) -> PathBuf {
    let folder = Path::new(env!("CARGO_TARGET_TMPDIR")).join(name);
    if folder.exists() {
        fs::remove_dir_all(&folder).unwrap();
    }
    folder
}

fn plant(file: &Path, text: &str) {
    fs::create_dir_all(file.parent().unwrap()).unwrap();
    fs::write(file, text).unwrap();
}

/// Returns a folder as it's left by a crash just before HELD is committed.
fn crashed_folder(name: &str) -> PathBuf {
    let manifest = r#"{"checkpoint": 5, "positions": {"count": [],
        "north": [{"partition": "scans", "offset": 2}],
        "south": [{"partition": "scans", "offset": 2}]}}"#;
    let folder = new_folder(name);
    plant(&folder.join("5/manifest"), manifest);
    plant(&folder.join("5/count"), &format!("4\n{}\n{HELD}", RELEASED.len()));
    plant(&folder.join("ledger.txt"), RELEASED);
    folder
}

fn parcels(folder: &Path) -> Command {
    let mut command = Command::new(env!("CARGO_BIN_EXE_parcels"));
    command.arg(folder);
    command
}

fn spawn(command: &mut Command) -> Child {
    command.stdout(Stdio::null()).stderr(Stdio::piped()).spawn().unwrap()
}

/// Waits for a run, and returns its exit code and any complaint.
fn ending(run: Child) -> (Option<i32>, String) {
    let output = run.wait_with_output().unwrap();
    (output.status.code(), String::from_utf8(output.stderr).unwrap())
}

/// Waits for a run that may never end by itself, and kills it after ten seconds.
fn prompt_ending(mut run: Child) -> (Option<i32>, String) {
    let clock = Instant::now();
    while run.try_wait().unwrap().is_none() && clock.elapsed() < Duration::from_secs(10) {
        thread::sleep(Duration::from_millis(10));
    }
    run.kill().unwrap();
    ending(run)
}

fn in_use(folder: &Path) -> String {
    format!("another run is using {}\n", folder.display())
}

/// Kills a run some time after it has printed that many lines, unless it finishes first.
fn kill_after(folder: &Path, line_count: usize, delay: Duration) {
    let mut child = parcels(folder).stdout(Stdio::piped()).spawn().unwrap();
    let mut lines = BufReader::new(child.stdout.take().unwrap()).lines();
    lines.nth(line_count - 1);
    thread::sleep(delay);
    child.kill().unwrap();

    let status = child.wait().unwrap();
    assert!(status.code().is_none() || status.success(), "it failed by itself: {status}");
}

/// Runs the pipeline to its end, checks what it leaves, and returns what it printed.
fn finish(folder: &Path, args: &[&str]) -> String {
    let output = parcels(folder).args(args).output().unwrap();
    assert!(output.status.success(), "{output:?}");

    let ledger = fs::read_to_string(folder.join("ledger.txt")).unwrap();
    let (counts, ids): (Vec<_>, Vec<_>) =
        ledger.lines().map(|line| line.split_once(' ').unwrap()).unzip();
    let (total, depots) = match args.contains(&SECOND) {
        false => (400, &["north", "south"][..]),
        true => (600, &["north", "south", "east"][..]),
    };
    assert_eq!(counts, (1..=total).map(|count| count.to_string()).collect::<Vec<_>>());
    for depot in depots {
        let found: Vec<_> = ids.iter().copied().filter(|id| id.starts_with(depot)).collect();
        assert_eq!(found, (0..200).map(|n| format!("{depot}-{n}")).collect::<Vec<_>>());
    }

    assert_eq!(fs::read_dir(folder).unwrap().count(), 2, "the ledger and one checkpoint");
    String::from_utf8(output.stdout).unwrap()
}

/// Expects a run to end with an error, and returns its message.
fn refusal(folder: &Path) -> String {
    let (code, complaint) = ending(spawn(&mut parcels(folder)));
    assert_eq!(code, Some(1), "{complaint}");
    complaint
}

#[test]
fn every_parcel_is_counted_once_even_if_the_pipeline_runs_again() {
    let folder = new_folder("plain");
    finish(&folder, &[]);
    assert!(finish(&folder, &[]).contains("at offsets [200, 200]"));
}

#[test]
fn a_crash_at_any_step_of_a_checkpoint_loses_and_repeats_nothing() {
    for fault in ["crash-before-manifest", "crash-before-commit", "crash-after-commit"] {
        let folder = new_folder(fault);
        let crash =
            || assert_eq!(parcels(&folder).arg(fault).output().unwrap().status.code(), Some(9));

        crash(); // In the very first checkpoint.
        kill_after(&folder, 4, Duration::ZERO);
        crash(); // Partway through the parcels.
        assert!(finish(&folder, &[]).starts_with("resuming from checkpoint"));
    }
}

#[test]
fn being_killed_again_and_again_loses_and_repeats_nothing() {
    let folder = new_folder("killed");
    for millis in 20..32 {
        kill_after(&folder, 2, Duration::from_millis(millis));
    }
    finish(&folder, &[]);
}

#[test]
fn a_missing_marker_only_costs_one_checkpoint() {
    let printed = finish(&new_folder("missing-marker"), &["missing-marker"]);
    let expected = r#"checkpoint 1: abandoned, TimedOut { unsaved_stages: ["count", "south"] }"#;
    assert_eq!(printed.lines().next(), Some(expected));
}

#[test]
fn a_folder_that_is_only_named_like_a_checkpoint_is_not_deleted() {
    let folder = new_folder("by-year");
    let invoices = folder.join("2026/invoices.csv");
    plant(&invoices, "precious");

    let complaint = refusal(&folder);
    assert_eq!(complaint, format!("{} isn't part of a checkpoint\n", invoices.display()));
    assert_eq!(fs::read_to_string(invoices).unwrap(), "precious");
}

#[test]
fn no_run_touches_a_file_that_the_pipeline_did_not_write() {
    for name in ["0", "1", "2026", "01", "+1", "-1", "1.txt", "notes"] {
        for rest in ["", "/notes", "/notes.draft", "/manifest.old", "/count/notes", "/old/count"] {
            let folder = new_folder("shared");
            let file = folder.join(format!("{name}{rest}"));
            plant(&file, "precious");

            // It stops only for a name that it could give to a checkpoint of its own.
            let is_in_the_way = ["0", "1", "2026"].contains(&name);
            let output = parcels(&folder).arg("crash-after-commit").output().unwrap();
            assert_eq!(fs::read_to_string(&file).ok().as_deref(), Some("precious"), "{file:?}");
            assert_eq!(output.status.code(), Some(if is_in_the_way { 1 } else { 9 }), "{file:?}");
        }
    }
}

#[test]
fn a_second_run_is_refused_while_the_first_is_going() {
    let folder = new_folder("twice");
    // The missing marker keeps whichever comes first going for three seconds.
    let runs = [(); 2].map(|()| spawn(parcels(&folder).arg("missing-marker")));
    let mut endings = runs.map(ending);
    endings.sort();
    assert_eq!(endings, [(Some(0), String::new()), (Some(1), in_use(&folder))]);
}

#[test]
fn runs_that_overlap_at_any_point_lose_and_repeat_nothing() {
    for gap in [0, 7, 19, 41].map(Duration::from_millis) {
        let folder = new_folder("overlapping");
        let runs = [(); 8].map(|()| {
            thread::sleep(gap);
            spawn(&mut parcels(&folder))
        });

        for (code, complaint) in runs.map(ending) {
            if code != Some(0) {
                assert_eq!((code, complaint), (Some(1), in_use(&folder)));
            }
        }
        finish(&folder, &[]);
    }
}

#[test]
fn a_restart_is_refused_if_the_ledger_is_gone() {
    let folder = crashed_folder("no-ledger");
    fs::remove_file(folder.join("ledger.txt")).unwrap();
    assert_eq!(refusal(&folder), "ledger.txt doesn't match the latest checkpoint\n");
}

#[test]
fn a_restart_finishes_a_commit_that_was_cut_short_anywhere() {
    for size in 0..=HELD.len() {
        let folder = crashed_folder("torn");
        let ledger = folder.join("ledger.txt");
        plant(&ledger, &format!("{RELEASED}{}", &HELD[..size]));

        assert_eq!(ending(spawn(parcels(&folder).arg("crash-after-commit"))).0, Some(9));
        assert_eq!(fs::read_to_string(ledger).unwrap(), format!("{RELEASED}{HELD}"));
    }
}

#[test]
fn a_restart_that_would_lose_or_overwrite_lines_is_refused_and_changes_nothing() {
    let expect_refused = |name: &str, text: Option<&str>| {
        let folder = crashed_folder("damaged");
        match text {
            Some(text) => plant(&folder.join(name), text),
            None => fs::remove_file(folder.join(name)).unwrap(),
        }

        let files =
            || ["5/manifest", "5/count", "ledger.txt"].map(|file| fs::read(folder.join(file)).ok());
        let before = files();
        assert_eq!(ending(spawn(&mut parcels(&folder))).0, Some(1), "{name} is {text:?}");
        assert_eq!(files(), before);
    };

    for name in ["5/manifest", "5/count", "ledger.txt"] {
        let whole = fs::read_to_string(crashed_folder("whole").join(name)).unwrap();
        for size in 0..whole.len() {
            expect_refused(name, Some(&whole[..size]));
        }
        expect_refused(name, None);
    }
    expect_refused("ledger.txt", Some(&format!("{RELEASED}{HELD}5 north-2\n")));
}

#[test]
fn a_restart_is_refused_until_an_altered_manifest_is_put_back() {
    let folder = new_folder("altered");
    assert_eq!(ending(spawn(parcels(&folder).arg("crash-after-commit"))).0, Some(9));
    let mut entries = fs::read_dir(&folder).unwrap().map(|entry| entry.unwrap().path());
    let checkpoint = entries.find(|entry| entry.join("manifest").exists()).unwrap();
    let manifest = checkpoint.join("manifest");
    let files = || {
        [&manifest, &checkpoint.join("count"), &folder.join("ledger.txt")]
            .map(|file| fs::read(file).unwrap())
    };

    let written = fs::read_to_string(&manifest).unwrap();
    let north = r#""north":[{"partition":"scans","offset":"#;
    let at = written.find(north).unwrap() + north.len();
    let other_digit = if written.as_bytes()[at] == b'1' { b'2' } else { b'1' };
    let not_utf8 = 0xb1;
    for byte in [other_digit, not_utf8] {
        let mut altered = written.clone().into_bytes();
        altered[at] = byte;
        fs::write(&manifest, altered).unwrap();

        let before = files();
        let complaint = refusal(&folder);
        assert!(complaint.starts_with("the manifest is damaged: "), "{complaint}");
        assert_eq!(files(), before);
    }

    plant(&manifest, &written);
    assert!(finish(&folder, &[]).starts_with("resuming from checkpoint"));
}

/// Runs the second version until a fault crashes it.
fn crash_second(folder: &Path, fault: &str) {
    assert_eq!(ending(spawn(parcels(folder).args([SECOND, fault]))), (Some(9), String::new()));
}

/// Returns a folder and everything in it, with what each file holds.
fn contents(path: &Path) -> BTreeMap<PathBuf, Option<Vec<u8>>> {
    if path.is_file() {
        return [(path.into(), Some(fs::read(path).unwrap()))].into();
    }
    let inside = fs::read_dir(path).unwrap().flat_map(|entry| contents(&entry.unwrap().path()));
    inside.chain([(path.into(), None)]).collect()
}

#[test]
fn a_deploy_survives_crashes_and_then_the_first_version_is_refused() {
    let folder = new_folder("deploy");
    finish(&folder, &[]);
    crash_second(&folder, "crash-before-manifest");
    crash_second(&folder, "crash-before-commit");
    finish(&folder, &[SECOND]);

    let before = contents(&folder);
    assert_eq!(refusal(&folder), "count is in the pipeline, but not in its latest checkpoint\n");
    assert_eq!(contents(&folder), before);
}

#[test]
fn a_deploy_commits_the_lines_that_the_first_version_was_holding() {
    let folder = crashed_folder("deploy-held");
    crash_second(&folder, "crash-after-commit");
    assert_eq!(fs::read_to_string(folder.join("ledger.txt")).unwrap(), format!("{RELEASED}{HELD}"));
    assert!(finish(&folder, &[SECOND]).contains("checkpoint 5, at offsets [2, 2, 0]"));
}

#[test]
fn a_deploy_takes_over_from_a_first_version_that_stopped_partway() {
    let folder = new_folder("deploy-partway");
    kill_after(&folder, 2, Duration::ZERO);
    assert_eq!(ending(spawn(parcels(&folder).arg("crash-before-commit"))).0, Some(9));
    crash_second(&folder, "crash-before-manifest");
    crash_second(&folder, "crash-before-commit");
    finish(&folder, &[SECOND]);
}

#[test]
fn the_first_version_can_come_back_until_the_second_stores_a_manifest() {
    let folder = crashed_folder("rollback");
    crash_second(&folder, "crash-before-manifest");
    assert!(folder.join("6/tally").exists());
    assert!(finish(&folder, &[]).starts_with("resuming from checkpoint 5,"));
}

#[test]
fn the_second_version_can_start_in_an_empty_folder() {
    for fault in ["crash-before-manifest", "crash-before-commit", "crash-after-commit"] {
        let folder = new_folder(&format!("second-{fault}"));
        crash_second(&folder, fault);
        finish(&folder, &[SECOND]);
    }
}

#[test]
fn a_missing_marker_only_costs_a_deploy_its_first_checkpoint() {
    let printed = finish(&crashed_folder("deploy-missing-marker"), &[SECOND, "missing-marker"]);
    let expected = r#"checkpoint 6: abandoned, TimedOut { unsaved_stages: ["south", "tally"] }"#;
    assert_eq!(printed.lines().nth(2), Some(expected));
}

#[test]
fn a_depot_whose_position_is_missing_does_not_start_again_from_the_beginning() {
    let folder = crashed_folder("no-position");
    let manifest = r#"{"checkpoint": 5, "positions": {"count": [], "north": [],
        "south": [{"partition": "scans", "offset": 2}]}}"#;
    plant(&folder.join("5/manifest"), manifest);
    assert_eq!(refusal(&folder), "the latest checkpoint lacks a depot's position\n");
}

/// Starts a run, and returns a second into its three-second wait for a lost marker.
fn waiting_run(folder: &Path) -> Child {
    let run = spawn(parcels(folder).arg("missing-marker"));
    thread::sleep(Duration::from_secs(1));
    run
}

#[test]
fn a_run_whose_folder_is_removed_stops_and_does_not_create_it_again() {
    let folder = new_folder("removed");
    let run = waiting_run(&folder);
    fs::remove_dir_all(&folder).unwrap();

    assert_eq!(prompt_ending(run), (Some(1), format!("{} was removed\n", folder.display())));
    assert!(!folder.exists());
}

#[test]
fn a_run_whose_folder_is_removed_leaves_a_new_one_of_that_name_alone() {
    let folder = new_folder("replaced");
    let run = waiting_run(&folder);
    fs::remove_dir_all(&folder).unwrap();
    finish(&folder, &[SECOND]);
    let before = contents(&folder);

    assert_eq!(prompt_ending(run).0, Some(1));
    assert_eq!(contents(&folder), before);
    finish(&folder, &[SECOND]);
}

#[test]
fn a_run_whose_folder_is_renamed_finishes_there() {
    let (folder, old) = (new_folder("renamed"), new_folder("renamed-old"));
    let run = waiting_run(&folder);
    fs::rename(&folder, &old).unwrap();
    finish(&folder, &[SECOND]);
    let before = contents(&folder);

    assert_eq!(prompt_ending(run), (Some(0), String::new()));
    assert_eq!(contents(&folder), before);
    assert!(finish(&old, &[]).contains("at offsets [200, 200]"));
}

#[test]
fn a_run_whose_link_is_repointed_finishes_where_it_started() {
    let site = new_folder("repointed");
    let [blue, green, current] = ["blue", "green", "current"].map(|name| site.join(name));
    finish(&green, &[SECOND]);
    let before = contents(&green);
    fs::create_dir(&blue).unwrap();
    symlink(&blue, &current).unwrap();

    let run = waiting_run(&current);
    fs::remove_file(&current).unwrap();
    symlink(&green, &current).unwrap();

    assert_eq!(prompt_ending(run), (Some(0), String::new()));
    assert_eq!(contents(&green), before);
    assert!(finish(&blue, &[]).contains("at offsets [200, 200]"));
}

#[test]
fn a_start_is_refused_if_the_ledger_is_a_link() {
    let folder = crashed_folder("linked-ledger");
    let (ledger, elsewhere) = (folder.join("ledger.txt"), new_folder("linked-ledger-backup"));
    fs::create_dir(&elsewhere).unwrap();
    fs::hard_link(&ledger, elsewhere.join("ledger.txt")).unwrap();
    let before = contents(&folder);

    assert_eq!(refusal(&folder), format!("{} is a link, or has another name\n", ledger.display()));
    assert_eq!(contents(&folder), before);
}

/// Holds a run still while a test changes what's around it.
fn while_stopped<T>(run: &Child, change: impl FnOnce() -> T) -> T {
    let signal = |name: &str| {
        let script = format!("kill -{name} {}", run.id());
        assert!(Command::new("sh").args(["-c", &script]).status().unwrap().success());
    };
    signal("STOP");
    let result = change();
    signal("CONT");
    result
}

/// Returns a site in which live/current leads, by two links, to the crashed folder blue/demo.
fn linked_site(name: &str) -> PathBuf {
    let site = new_folder(name);
    let demo = crashed_folder(&format!("{name}/blue/demo"));
    symlink(demo, site.join("blue/current")).unwrap();
    symlink(site.join("blue"), site.join("live")).unwrap();
    site
}

#[test]
fn whatever_becomes_of_its_path_a_run_changes_no_other_folder() {
    // A part of the path, and where the run's folder is once that has been renamed or removed.
    let changes = [
        ("live", Some("blue/demo")),
        ("blue/current", Some("blue/demo")),
        ("blue", Some("old/demo")),
        ("blue/demo", Some("old")),
        ("blue", None),
        ("blue/demo", None),
    ];
    for (part, home) in changes {
        for (millis, is_replaced) in [(0, true), (0, false), (27, true), (53, false), (80, true)] {
            let case = format!("{part} after {millis} ms, to {home:?}, replaced: {is_replaced}");
            let (site, spare) = (linked_site("site"), linked_site("spare"));
            let path = site.join("live/current");
            let mut run =
                parcels(&path).stdout(Stdio::piped()).stderr(Stdio::piped()).spawn().unwrap();
            BufReader::new(run.stdout.as_mut().unwrap()).lines().next();
            thread::sleep(Duration::from_millis(millis));

            let found = || path.exists().then(|| contents(&path));
            let (had_finished, before) = while_stopped(&run, || {
                let ledger = fs::read_to_string(path.join("ledger.txt")).unwrap();
                fs::rename(site.join(part), site.join("old")).unwrap();
                if home.is_none() {
                    // A write that was already under way may spoil the first try.
                    let remove = || fs::remove_dir_all(site.join("old"));
                    remove().or_else(|_| remove()).unwrap();
                }
                if is_replaced {
                    fs::rename(spare.join(part), site.join(part)).unwrap();
                }
                (ledger.lines().count() == 400, found())
            });

            let (code, complaint) = prompt_ending(run);
            assert!(found() == before, "{case}: it changed another folder");
            assert_eq!(site.join(part).exists(), is_replaced, "{case}");
            match home {
                Some(home) => {
                    assert_eq!((code, &complaint[..]), (Some(0), ""), "{case}");
                    assert!(finish(&site.join(home), &[]).contains("[200, 200]"), "{case}");
                }
                // Only on a very busy machine is the removal too late to stop it.
                None => assert!(code == Some(1) || had_finished, "{case}: {code:?}"),
            }
        }
    }
}

#[test]
fn no_link_in_its_folder_leads_a_run_to_change_another() {
    // The run abandons checkpoint 1, and saves 2. The other folder has 5, and an empty ledger.
    let links = [
        ("ledger.txt", "ledger.txt"),
        ("ledger.txt", "absent.txt"),
        ("1", "5"),
        ("2", "5"),
        ("2/count.draft", "5/count"),
        ("2/manifest.draft", "5/manifest"),
    ];
    let try_link = |name: &str, target: &str, is_hard: bool, is_late: bool| {
        let case = format!("linked-{name}-{target}-{is_hard}-{is_late}").replace('/', "-");
        let (folder, other) = (new_folder(&case), crashed_folder(&format!("{case}-other")));
        plant(&other.join("ledger.txt"), "");
        let before = contents(&other);
        let (link, target) = (folder.join(name), other.join(target));
        if is_hard && !target.is_file() {
            return;
        }

        let waiting = is_late.then(|| waiting_run(&folder));
        fs::create_dir_all(link.parent().unwrap()).unwrap();
        if is_hard { fs::hard_link(target, link) } else { symlink(target, link) }.unwrap();
        prompt_ending(waiting.unwrap_or_else(|| spawn(&mut parcels(&folder))));
        assert!(contents(&other) == before, "{case}: it changed another folder");
    };

    thread::scope(|scope| {
        for (name, target) in links {
            for (is_hard, is_late) in [(false, false), (false, true), (true, false), (true, true)] {
                scope.spawn(move || try_link(name, target, is_hard, is_late));
            }
        }
    });
}

/// Returns the counter's snapshot in the latest complete checkpoint.
fn latest_snapshot(folder: &Path, counter: &str) -> PathBuf {
    let names = fs::read_dir(folder).unwrap().map(|entry| entry.unwrap().file_name());
    let complete = names.filter(|name| folder.join(name).join("manifest").exists());
    let latest = complete.map(|name| name.to_str().unwrap().parse::<u64>().unwrap()).max();
    folder.join(latest.unwrap().to_string()).join(counter)
}

/// Expects a start to say that the snapshot is damaged, and to change nothing.
fn expect_damaged(folder: &Path, args: &[&str], snapshot: &Path, bytes: &[u8]) {
    fs::write(snapshot, bytes).unwrap();
    let before = contents(folder);
    let damaged = (Some(1), "the counter's snapshot is damaged\n".into());
    assert_eq!(ending(spawn(parcels(folder).args(args))), damaged, "{}", bytes.escape_ascii());
    assert!(contents(folder) == before, "{}", bytes.escape_ascii());
}

#[test]
fn a_parcel_that_is_changed_in_a_snapshot_does_not_reach_the_ledger() {
    let folder = new_folder("changed-parcel");
    finish(&folder, &[]);
    let snapshot = latest_snapshot(&folder, "count");
    let written = fs::read_to_string(&snapshot).unwrap();

    let changed = written.strip_suffix("-199\n").unwrap().to_owned() + "-198\n";
    expect_damaged(&folder, &[], &snapshot, changed.as_bytes());
    plant(&snapshot, &written);
    finish(&folder, &[]);
}

/// Changes each byte of the latest snapshot in turn, and cuts it short at each. Then puts it back.
fn damage_everywhere(folder: &Path, counter: &str, starts: &[&[&str]]) {
    let snapshot = latest_snapshot(folder, counter);
    let written = fs::read(&snapshot).unwrap();
    for (at, &byte) in written.iter().enumerate() {
        // A near miss, another case, a byte that isn't UTF-8, a line's end and a digit.
        let others = [byte ^ 0x01, byte ^ 0x20, byte ^ 0x80, b'\n', b'0'];
        let others = others.into_iter().filter(|&other| other != byte);
        let changed = others.map(|other| [&written[..at], &[other], &written[at + 1..]].concat());
        for (n, damaged) in changed.chain([written[..at].to_vec()]).enumerate() {
            expect_damaged(folder, starts[(at + n) % starts.len()], &snapshot, &damaged);
        }
    }
    fs::write(snapshot, written).unwrap();
}

#[test]
fn any_damage_to_the_snapshot_of_a_finished_run_is_refused() {
    let folder = new_folder("damage-finished");
    finish(&folder, &[]);
    damage_everywhere(&folder, "count", &[&[], &[SECOND]]);
    finish(&folder, &[]);
}

#[test]
fn any_damage_to_a_snapshot_that_was_never_committed_is_refused() {
    for folder in [new_folder("damage-first"), crashed_folder("damage-later")] {
        assert_eq!(ending(spawn(parcels(&folder).arg("crash-before-commit"))).0, Some(9));
        damage_everywhere(&folder, "count", &[&[], &[SECOND]]);
        finish(&folder, &[]);
    }
}

#[test]
fn any_damage_to_a_snapshot_of_the_second_version_is_refused() {
    let folder = crashed_folder("damage-second");
    crash_second(&folder, "crash-before-commit");
    for _ in ["crashed", "finished"] {
        damage_everywhere(&folder, "tally", &[&[SECOND]]);
        finish(&folder, &[SECOND]);
    }
}

#[test]
fn both_versions_go_on_from_a_folder_whose_snapshot_has_no_checksum() {
    let line = |n: u64| format!("{} {}-{}\n", n + 1, ["north", "south"][n as usize % 2], n / 2);
    let whole: String = (0..400).map(line).collect();
    let first = r#"{"manifest":{"checkpoint":1,"positions":{"count":[],"north":[{"partition":"scans","offset":0}],"south":[{"partition":"scans","offset":0}]}},"crc32":"a965b365"}"#;
    let last = r#"{"manifest":{"checkpoint":10,"positions":{"count":[],"north":[{"partition":"scans","offset":200}],"south":[{"partition":"scans","offset":200}]}},"crc32":"f14fa156"}"#;
    let last_count = "400\n5244\n399 north-199\n400 south-199\n";

    // What the earlier sample left after each of its three crashes, and when it had finished.
    let folders: [&[(&str, &str)]; 4] = [
        &[("1/count", "0\n0\n")],
        &[("1/count", "0\n0\n"), ("1/manifest", first)],
        &[("1/count", "0\n0\n"), ("1/manifest", first), ("ledger.txt", "")],
        &[("10/count", last_count), ("10/manifest", last), ("ledger.txt", &whole)],
    ];
    for files in folders {
        let folder = new_folder("unchecked");
        for (name, text) in files {
            plant(&folder.join(name), text);
        }
        finish(&folder, &[]);
        finish(&folder, &[SECOND]);
    }
}

#[test]
fn a_folder_whose_name_is_not_utf8_is_like_any_other() {
    let folder = new_folder("latin-1").join(OsStr::from_bytes(b"d\xe9p\xf4t"));
    finish(&folder, &[]);
    finish(&folder, &[SECOND]);
    assert_eq!(fs::read_dir(folder.parent().unwrap()).unwrap().count(), 1);
}

#[test]
fn an_unknown_fault_gets_the_usage_message_even_if_its_name_is_not_utf8() {
    let folder = new_folder("unknown-fault");
    for fault in [&b"unknown"[..], b"\xe9", b"missing-marker\xe9"] {
        let (code, complaint) = ending(spawn(parcels(&folder).arg(OsStr::from_bytes(fault))));
        assert!(complaint.starts_with("usage: parcels FOLDER"), "{complaint}");
        assert_eq!((code, folder.exists()), (Some(1), false));
    }
}

#[test]
fn too_few_or_too_many_arguments_get_the_usage_message_and_create_nothing() {
    let site = new_folder("usage");
    fs::create_dir(&site).unwrap();
    for args in [&[][..], &[SECOND], &["x", "missing-marker", "crash-after-commit"]] {
        let mut command = Command::new(env!("CARGO_BIN_EXE_parcels"));
        let (code, complaint) = ending(spawn(command.args(args).current_dir(&site)));
        assert!(complaint.starts_with("usage: parcels FOLDER"), "{complaint}");
        assert_eq!((code, fs::read_dir(&site).unwrap().count()), (Some(1), 0));
    }
}

#[test]
fn the_option_may_come_first_and_the_folder_is_created_with_its_parents() {
    let site = new_folder("nested");
    fs::create_dir(&site).unwrap();
    let mut command = Command::new(env!("CARGO_BIN_EXE_parcels"));
    let run = spawn(command.args([SECOND, "a/b"]).current_dir(&site));
    assert_eq!(ending(run), (Some(0), String::new()));
    assert_eq!(fs::read_to_string(site.join("a/b/ledger.txt")).unwrap().lines().count(), 600);
}

#[test]
fn drafts_that_a_crash_left_are_cleared_away_and_their_number_is_not_used_again() {
    let folder = new_folder("drafts");
    plant(&folder.join("7/manifest.draft"), "junk");
    plant(&folder.join("7/tally.draft"), "junk");

    let printed = finish(&folder, &[]);
    assert!(
        printed.starts_with("checkpoint 8: ")
            && printed.lines().next().unwrap().ends_with(" committed"),
        "{printed}"
    );
    assert!(!folder.join("7").exists());
    // The first version can lose a marker only of checkpoint 1.
    assert!(!finish(&folder, &["missing-marker"]).contains("abandoned"));
}
