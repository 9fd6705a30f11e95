#!/bin/sh
# Builds the library for C, and runs the C programs. It runs in the package's folder.
set -eu

stet build air.stet --lib c -o dist/c
for name in tests model bench; do
  cc -O2 -Wall -Wextra -iquote dist/c "hosts/c/$name.c" dist/c/air_rt.c dist/c/libair.a -pthread -lm -o "dist/$name"
done

dist/tests
dist/model > dist/model.txt
diff - dist/model.txt <<'END'
column 0 before   0.000   0.000   0.500   3.000   8.000  12.000   total 384000.000
column 0 after    0.000   0.000   0.344   2.600   7.329  11.589   total 384000.000
column 0 shares   1.000   1.000   1.000   1.000   1.000   1.000
column 2 was left untouched: its totals disagree
END
dist/bench 3 100
dist/bench 3 100 3
