#!/bin/sh
# Has large crowds queue for a door, in the built library.
set -eu

stet build --lib c doorways.stet -o dist/queues
cc -O2 -Wall -Wextra -Werror -iquote dist/queues hosts/c/queues.c dist/queues/doorways_rt.c \
  dist/queues/libdoorways.a -pthread -lm -o dist/queues/queues
dist/queues/queues drawn &
drawn=$!
status=0
dist/queues/queues || status=1
wait "$drawn" || status=1
exit "$status"
