#!/bin/sh
# Checks that a call's time and memory stay in proportion to its work.
exec sh hosts/rust/run.sh costs cost_of_shared_lengths cost_of_tied_holds
