#!/bin/sh
# Shuts and opens doors on large crowds and floors, in the built library.
set -eu

stet build --lib c doorways.stet -o dist/gates
cc -O2 -Wall -Wextra -Werror -iquote dist/gates hosts/c/gates.c dist/gates/doorways_rt.c \
  dist/gates/libdoorways.a -pthread -lm -o dist/gates/gates
dist/gates/gates cost &
cost=$!
status=0
dist/gates/gates || status=1
wait "$cost" || status=1
exit "$status"
