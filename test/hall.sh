#!/bin/sh
# Sends large crowds through the built library. They would be too slow in a test of its source.
set -eu

stet build --lib c doorways.stet -o dist/hall
cc -O2 -Wall -Wextra -Werror -iquote dist/hall hosts/c/hall.c dist/hall/doorways_rt.c \
  dist/hall/libdoorways.a -pthread -lm -o dist/hall/hall
dist/hall/hall
