#!/bin/sh
# Compares a field of sixty. Run it from the project's top.
exec sh hosts/rust/run.sh large_field cost_of_sixty_bodies
