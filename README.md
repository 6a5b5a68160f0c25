# Climbers of Different Reach

A library, called from Rust, that moves simple climbers of different builds up a set of holds.
