#!/bin/sh
# Changes the sizes and speeds of large crowds, in the built library.
set -eu

stet build --lib c doorways.stet -o dist/sizes
cc -O2 -Wall -Wextra -Werror -iquote dist/sizes hosts/c/sizes.c dist/sizes/doorways_rt.c \
  dist/sizes/libdoorways.a -pthread -lm -o dist/sizes/sizes
dist/sizes/sizes
