#!/bin/sh
# Builds the library for C, and runs the C programs. It runs in the package's folder.
set -eu

stet build air.stet --lib c -o dist/c

# Each of README.md's samples goes in a file that's named for its section.
rm -rf dist/readme
mkdir dist/readme
awk '/^## / { name = tolower(substr($0, 4)); gsub(/[^a-z]+/, "_", name) }
     /^```/ { is_sample = /^```c/; next }
     is_sample { print > ("dist/readme/" name ".inc") }' README.md
for sample in dist/readme/*; do
  grep -q "include \"${sample##*/}\"" hosts/c/samples.c || { echo "$sample isn't tested"; exit 1; }
done

for name in tests samples model bench; do
  cc -O2 -Wall -Wextra -iquote dist/c -iquote dist/readme "hosts/c/$name.c" dist/c/air_rt.c dist/c/libair.a -pthread -lm -o "dist/$name"
done

# The first sample is a program by itself.
cp dist/readme/try_it.inc dist/first.c
cc -O2 -Wall -Wextra -iquote dist/c dist/first.c dist/c/air_rt.c dist/c/libair.a -pthread -lm -o dist/first
test "$(dist/first)" = "260 6"

dist/tests
dist/samples | uniq > dist/samples.txt
diff - dist/samples.txt <<'END'
260 6
passed
END
dist/model > dist/model.txt
diff - dist/model.txt <<'END'
column 0 before   0.000   0.000   0.500   3.000   8.000  12.000   total 384000.000
column 0 after    0.000   0.000   0.344   2.600   7.329  11.589   total 384000.000
column 0 shares   1.000   1.000   1.000   1.000   1.000   1.000
column 2 was left untouched: its totals disagree
END
dist/bench 3 100
dist/bench 3 100 3
