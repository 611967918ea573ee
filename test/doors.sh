#!/bin/sh
# Shuts and opens doors on large crowds, in the built library.
exec sh hosts/c/run.sh hosts/c/tests/doors.c
