#!/bin/sh
# Changes the sizes and speeds of large crowds, in the built library.
exec sh hosts/c/run.sh hosts/c/tests/sizes.c
