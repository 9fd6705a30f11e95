#!/bin/sh
# Builds the library for C, and runs the C programs. It runs in the package's folder.
set -eu

stet build air.stet --lib c -o dist/c
for name in tests model bench; do
  cc -O2 -Wall -Wextra -iquote dist/c "hosts/c/$name.c" dist/c/air_rt.c dist/c/libair.a -pthread -lm -o "dist/$name"
done

dist/tests
dist/model
dist/bench 3 100
