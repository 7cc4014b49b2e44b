#!/bin/sh
# Saves the example batch's list on a real disk, and tries to save it over the scans by links.
set -e
example=$(dirname "$0")/../example

mkdir work
cd work
python3 "$example/make_batch.py" batch
cksum batch/* > ../before

# Without --save, no file is written.
ls -AR > ../names
"$PROGRAM" batch > ../report
ls -AR | diff ../names -

refuses() {
  code=0
  "$PROGRAM" batch --save "$1" > ../report 2> ../error || code=$?
  test "$code" = 3
  test ! -s ../report
  grep -qF "can't save $1: $2" ../error
}

refuses lists/todo.csv 'no such file'
ls -AR | diff ../names -

ln -s batch/a1.pgm soft
ln batch/d2.pgm hard
ln -s batch alias
for path in soft hard alias/b1.pgm alias/scans.csv "$PWD/batch/c2-again.pgm"; do
  refuses "$path" "it would replace the batch's"
done
cksum batch/* | diff ../before -

mkdir elsewhere
cp batch/a1.pgm elsewhere/spare
ln -s elsewhere/spare soft-spare
ln elsewhere/spare hard-spare
for path in soft-spare hard-spare batch/../elsewhere/spare "$PWD/elsewhere/spare"; do
  refuses "$path" "it would replace a scan"
  cmp batch/a1.pgm "$path"
done

# A pipe or a device is no scan, and reading one might never end.
mkfifo pipe
refuses pipe ''
"$PROGRAM" batch --save /dev/zero | diff "$example/report.txt" -

cat > ../expected <<END
strip,frame,slot,file,reasons
B,1,1,b1.pgm,dirt
B,3,3,b3.pgm,highlights
C,1,1,c1.pgm,dirt
D,1,1,d1.pgm,dirt
D,2,2,d2.pgm,dirt
END

echo old > batch/todo.csv
echo old > linked.csv
ln -s linked.csv link.csv
for path in todo.csv batch/todo.csv link.csv; do
  "$PROGRAM" --save "$path" batch > ../report
  diff "$example/report.txt" ../report
  cmp ../expected "$path"
done
cmp ../expected linked.csv
