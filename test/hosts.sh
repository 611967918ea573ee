#!/bin/sh
# Builds the library, and runs its C callers.
set -eu

stet build --lib c doorways.stet -o dist/c

compile() {
  cc -O2 -Wall -Wextra -Werror -iquote dist/c "hosts/c/$1.c" dist/c/doorways_rt.c \
    dist/c/libdoorways.a -pthread -lm -o "dist/$1"
}

compile tests
dist/tests
