#!/bin/sh
# Builds the library and one C caller, and runs that. Use it from the project's top, as in:
#   sh hosts/c/run.sh hosts/c/example/town.c [ARGUMENT...]
set -eu

# Each caller has a folder of its own, so that several can be built at once.
source=$1
out=dist/$(basename "$source" .c)
shift

stet build --lib c doorways.stet -o "$out" >&2
cc -O2 -Wall -Wextra -Werror -iquote "$out" "$source" "$out/doorways_rt.c" "$out/libdoorways.a" \
  -pthread -lm -o "$out/caller"
exec "$out/caller" "$@"
