#!/bin/sh
# Runs the built program on the example batch, and checks that it leaves the scans as they were.
set -e
example=$(dirname "$0")/../example

python3 "$example/make_batch.py" batch
cksum batch/* > before
"$PROGRAM" batch > report
diff "$example/report.txt" report
cksum batch/* | diff before -

rm batch/d1.pgm
code=0
"$PROGRAM" batch > report 2> error || code=$?
test "$code" = 1
test ! -s report
grep -q 'd1.pgm: no such file' error
