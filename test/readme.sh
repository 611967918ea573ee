#!/bin/sh
# Runs the first example in README.md, and checks that it prints what the page says.
set -eu

mkdir -p dist
awk '/^```c$/ { is_in = 1; next } /^```$/ && is_in { exit } is_in' README.md > dist/readme.c
printed=$(sh hosts/c/run.sh dist/readme.c)
test "$printed" = "walker 0 arrived
walker 1 arrived"
