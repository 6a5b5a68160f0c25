#!/bin/sh
# Checks the findings and the suggestions on random routes against plain reckonings.
exec sh hosts/rust/run.sh reckonings reckoned_findings reckoned_suggestions
