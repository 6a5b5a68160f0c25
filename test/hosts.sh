#!/bin/sh
# Builds the library as a crate, and runs the Rust caller and its tests.
set -eu

stet build --lib rust climbers.stet -o dist/rust
export CARGO_TARGET_DIR=dist/target
flags="--offline --quiet --manifest-path hosts/rust/Cargo.toml"
cargo test $flags --no-run

# Cargo would run the test files one after another, which takes over a minute.
cargo run $flags &
jobs=$!
for file in hosts/rust/tests/*.rs; do
  cargo test $flags --test "$(basename "$file" .rs)" &
  jobs="$jobs $!"
done

status=0
for job in $jobs; do wait "$job" || status=1; done
exit $status
