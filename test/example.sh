#!/bin/sh
# Runs the built program on the example batch, and checks that it leaves the scans as they were.
set -e
example=$(dirname "$0")/../example

python3 "$example/make_batch.py" batch
cksum batch/* > before
"$PROGRAM" batch > report
diff "$example/report.txt" report
cksum batch/* | diff before -

# One file isn't two scans, by either kind of link.
cp batch/scans.csv list
for flag in -L -s; do
  (cd batch && ln $flag c2-again.pgm link && echo link,E,1,2,2027-01-09 >> scans.csv)
  code=0
  "$PROGRAM" batch > report 2> error || code=$?
  test "$code" = 1
  grep -q "link: it's the same file as c2-again.pgm" error
  rm batch/link
  cp list batch/scans.csv
done

rm batch/d1.pgm
code=0
"$PROGRAM" batch > report 2> error || code=$?
test "$code" = 1
test ! -s report
grep -q 'd1.pgm: no such file' error
