#!/bin/sh
# Checks that a call's time and memory stay in proportion to its work.
exec sh hosts/rust/run.sh costs fields ties
