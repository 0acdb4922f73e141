//! Takes times for the tests that compare them. Those are separate programs, so that cargo runs
//! them one at a time.

use std::time::{Duration, Instant};

/// Does the work once for each input, and returns the result and the time of the quickest try,
/// which a busy machine disturbs least. Making an input and dropping a result aren't timed.
pub fn best_time<I, R>(
    inputs: impl IntoIterator<Item = I>,
    mut work: impl FnMut(I) -> R,
) -> (R, Duration) {
    let tries = inputs.into_iter().map(|input| {
        let clock = Instant::now();
        (work(input), clock.elapsed())
    });
    tries.min_by_key(|&(_, time)| time).expect("there's an input")
}
