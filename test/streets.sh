#!/bin/sh
# Has long lines wait in a street, in the built library.
exec sh hosts/c/run.sh hosts/c/tests/streets.c
