#!/bin/sh
# Runs the Rust caller, and the tests of what it's given.
exec sh hosts/rust/run.sh hosts caller calls clock overhangs referee suggestions
