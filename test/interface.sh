#!/bin/sh
# Tests the C interface of the built library.
exec sh hosts/c/run.sh hosts/c/tests/interface.c
