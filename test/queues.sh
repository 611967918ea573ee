#!/bin/sh
# Has large crowds queue for a door, in the built library.
exec sh hosts/c/run.sh hosts/c/tests/queues.c
