//! The two versions of the pipeline, and the plan that leads from the first to the second.

use stet_aligner::{Change, Plan, Stage};

#[derive(Clone, Copy)]
pub enum Version {
    First,
    /// Adds the depot east, and renames count to tally.
    Second,
}

impl Version {
    pub const ALL: [Version; 2] = [Version::First, Version::Second];

    pub fn depots(self) -> &'static [&'static str] {
        match self {
            Version::First => &["north", "south"],
            Version::Second => &["north", "south", "east"],
        }
    }

    pub fn counter(self) -> &'static str {
        match self {
            Version::First => "count",
            Version::Second => "tally",
        }
    }

    pub fn stages(self) -> Vec<Stage> {
        let inputs: Vec<_> = self.depots().iter().map(|&name| String::from(name)).collect();
        let mut stages: Vec<_> =
            inputs.iter().map(|name| Stage { name: name.clone(), inputs: vec![] }).collect();
        stages.push(Stage { name: self.counter().into(), inputs });
        stages
    }

    pub fn plan(self) -> Option<Plan> {
        match self {
            Version::First => None,
            Version::Second => {
                let rename = Change::Rename { from: "count".into(), to: "tally".into() };
                Some(Plan { version: 1, changes: vec![Change::Add("east".into()), rename] })
            }
        }
    }
}
