//! Runs the built pipeline, whose threads share one aligner, on real files.

mod arguments;
mod crashes;
mod damage;
mod deploys;
mod links;
mod sharing;
mod support;
