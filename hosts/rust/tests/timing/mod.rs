//! Times a call by its thread's use of the processor, which other work on the machine hardly sways.
use std::ffi::{c_int, c_long};

const THREAD_CLOCK: c_int = if cfg!(target_os = "macos") { 16 } else { 3 };

extern "C" {
    fn clock_gettime(clock: c_int, time: *mut [c_long; 2]) -> c_int;
}

fn seconds_used() -> f64 {
    let mut time = [0; 2];
    // A timespec is two longs.
    assert_eq!(unsafe { clock_gettime(THREAD_CLOCK, &mut time) }, 0);
    time[0] as f64 + time[1] as f64 / 1e9
}

/// Returns what the call does, and the seconds that it took.
pub fn timed<T>(call: impl FnOnce() -> T) -> (T, f64) {
    let before = seconds_used();
    (call(), seconds_used() - before)
}
