#!/bin/sh
# Times columns at rest. It takes minutes and needs a quiet machine, so run it by hand, in the package's folder.
set -eu

stet build air.stet --lib c -o dist/c
cc -O2 -Wall -Wextra -iquote dist/c hosts/c/resting.c dist/c/air_rt.c dist/c/libair.a -pthread -lm -o dist/resting
dist/resting
