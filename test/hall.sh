#!/bin/sh
# Sends large crowds through the built library. They would be too slow in a test of its source.
exec sh hosts/c/run.sh hosts/c/tests/hall.c
