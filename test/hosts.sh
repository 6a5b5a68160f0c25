#!/bin/sh
# Runs the Rust caller, and the tests of what it's given.
exec sh hosts/rust/run.sh hosts caller clock overhangs referee refusals sample
