//! The helpers that several kinds of test use.

mod folders;
mod runs;

pub use folders::*;
pub use runs::*;
