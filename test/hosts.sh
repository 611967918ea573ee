#!/bin/sh
# Builds the library, and runs its C callers.
set -eu

stet build --lib c doorways.stet -o dist/c

compile() {
  cc -O2 -Wall -Wextra -Werror -iquote dist/c "hosts/c/$1.c" dist/c/doorways_rt.c \
    dist/c/libdoorways.a -pthread -lm -o "dist/$1"
}

compile tests
dist/tests

compile town
dist/town > dist/town.txt
tail -n 1 dist/town.txt | grep '^300 of 300 arrived, with 0 reported stuck'

# In these two towns, a walker used to be passed over for more than 10,000 steps.
compile errands
dist/errands 6 8000
dist/errands 16 8000
