#!/bin/sh
# Checks that drawn crowds get through a door in order, in the built library.
exec sh hosts/c/run.sh hosts/c/tests/order.c
