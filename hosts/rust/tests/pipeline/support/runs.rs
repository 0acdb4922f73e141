//! Starts runs of the sample, and checks how they end.

use std::io::{BufRead, BufReader};
use std::path::Path;
use std::process::{Child, Command, Stdio};
use std::time::{Duration, Instant};
use std::{fs, thread};

pub const SECOND: &str = "--second-version";
pub const CRASHES: [&str; 3] =
    ["crash-before-manifest", "crash-before-commit", "crash-after-commit"];

pub fn parcels(folder: &Path) -> Command {
    let mut command = Command::new(env!("CARGO_BIN_EXE_parcels"));
    command.arg(folder);
    command
}

pub fn spawn(command: &mut Command) -> Child {
    command.stdout(Stdio::null()).stderr(Stdio::piped()).spawn().unwrap()
}

/// Starts a run, and returns a second into its three-second wait for a lost marker.
pub fn waiting_run(folder: &Path) -> Child {
    let run = spawn(parcels(folder).arg("missing-marker"));
    thread::sleep(Duration::from_secs(1));
    run
}

/// Waits for a run, and returns its exit code and any complaint.
pub fn ending(run: Child) -> (Option<i32>, String) {
    let output = run.wait_with_output().unwrap();
    (output.status.code(), String::from_utf8(output.stderr).unwrap())
}

/// Waits for a run that may never end by itself, and kills it after ten seconds.
pub fn prompt_ending(mut run: Child) -> (Option<i32>, String) {
    let clock = Instant::now();
    while run.try_wait().unwrap().is_none() && clock.elapsed() < Duration::from_secs(10) {
        thread::sleep(Duration::from_millis(10));
    }
    run.kill().unwrap();
    ending(run)
}

/// Kills a run some time after it has printed that many lines, unless it finishes first.
pub fn kill_after(folder: &Path, line_count: usize, delay: Duration) {
    let mut child = parcels(folder).stdout(Stdio::piped()).spawn().unwrap();
    let mut lines = BufReader::new(child.stdout.take().unwrap()).lines();
    lines.nth(line_count - 1);
    thread::sleep(delay);
    child.kill().unwrap();

    let status = child.wait().unwrap();
    assert!(status.code().is_none() || status.success(), "it failed by itself: {status}");
}

/// Runs the pipeline until the fault among these arguments crashes it.
pub fn crash(folder: &Path, args: &[&str]) {
    assert_eq!(ending(spawn(parcels(folder).args(args))), (Some(9), String::new()));
}

/// Runs the pipeline to its end, checks what it leaves, and returns what it printed.
pub fn finish(folder: &Path, args: &[&str]) -> String {
    let output = parcels(folder).args(args).output().unwrap();
    assert!(output.status.success(), "{output:?}");

    let ledger = fs::read_to_string(folder.join("ledger.txt")).unwrap();
    let (counts, ids): (Vec<_>, Vec<_>) =
        ledger.lines().map(|line| line.split_once(' ').unwrap()).unzip();
    let (total, depots) = match args.contains(&SECOND) {
        false => (400, &["north", "south"][..]),
        true => (600, &["north", "south", "east"][..]),
    };
    assert_eq!(counts, (1..=total).map(|count| count.to_string()).collect::<Vec<_>>());
    for depot in depots {
        let found: Vec<_> = ids.iter().copied().filter(|id| id.starts_with(depot)).collect();
        assert_eq!(found, (0..200).map(|n| format!("{depot}-{n}")).collect::<Vec<_>>());
    }

    assert_eq!(fs::read_dir(folder).unwrap().count(), 2, "the ledger and one checkpoint");
    String::from_utf8(output.stdout).unwrap()
}

/// Expects a run to end with an error, and returns its message.
pub fn refusal(folder: &Path) -> String {
    let (code, complaint) = ending(spawn(&mut parcels(folder)));
    assert_eq!(code, Some(1), "{complaint}");
    complaint
}
