#!/bin/sh
# In these two towns, a walker used to be passed over for more than 10,000 steps.
set -eu

for town in 6 16; do
  sh hosts/c/run.sh hosts/c/tests/errands.c "$town" 8000
done
