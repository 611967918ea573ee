#!/bin/sh
# Runs the example, and checks its last line.
set -eu

pictures=$(sh hosts/c/run.sh hosts/c/example/town.c)
echo "$pictures" | tail -n 1 | grep '^300 of 300 arrived, with 0 reported stuck'
