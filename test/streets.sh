#!/bin/sh
# Has long lines wait in a street, in the built library.
set -eu

stet build --lib c doorways.stet -o dist/streets
cc -O2 -Wall -Wextra -Werror -iquote dist/streets hosts/c/streets.c dist/streets/doorways_rt.c \
  dist/streets/libdoorways.a -pthread -lm -o dist/streets/streets
dist/streets/streets
