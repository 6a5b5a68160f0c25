#!/bin/sh
# Usage: run.sh NAME JOB...
# Builds the library as a crate, and runs each job, which is `caller` or a file of Rust tests.
# Scripts run side by side, so each works on its own copy, in dist/NAME.
set -eu

work=dist/$1
shift
mkdir -p "$work/hosts/rust"
(cd hosts/rust && cp -R Cargo.toml src tests "../../$work/hosts/rust")
stet build --lib rust climbers.stet -o "$work/dist/rust"
flags="--offline --quiet --manifest-path $work/hosts/rust/Cargo.toml"
cargo test $flags --no-run

# Cargo would run the test files one after another.
jobs=
for job in "$@"; do
  if [ "$job" = caller ]; then cargo run $flags & else cargo test $flags --test "$job" & fi
  jobs="$jobs $!"
done

status=0
for job in $jobs; do wait "$job" || status=1; done
exit $status
