#!/bin/sh
# Times the shutting of doors on large floors, in the built library.
exec sh hosts/c/run.sh hosts/c/tests/door_costs.c
