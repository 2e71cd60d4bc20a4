#!/bin/sh
# Tests the output and exit codes of the built program, $PROGRAM. It runs in an empty folder.
set -eu

# Runs a command, saves what it prints in the files out and err, and checks its exit code.
expect_exit() {
  expected_code=$1
  shift
  code=0
  "$@" > out 2> err || code=$?
  if [ "$code" != "$expected_code" ]; then
    echo "$*: expected exit code $expected_code, but got $code: $(cat err)"
    exit 1
  fi
}

expect_text() {
  grep -qF -- "$2" "$1" || { echo "expected '$2' in $1, but got: $(cat "$1")"; exit 1; }
}

printf 'site,sex,age,count\nA,f,0-9,12\nA,m,0-9,10\n' > in
expect_exit 0 "$PROGRAM" in -o saved
expect_text saved '<svg'
expect_text saved '>5+<'

expect_exit 3 "$PROGRAM" in --threshold 11
expect_text err withheld

expect_exit 1 "$PROGRAM" missing
expect_text err 'no such file or folder'

expect_exit 0 "$PROGRAM" --help
expect_text out usage

# However the tallies arrive, and whatever --out calls their file, it's left as it was.
printf 'site,sex,age,count\nB,f,0-9,12\nB,m,0-9,10\n' > other
printf '\357\273\277\r\nCount;Note; Age;SEX;Site\r\n12;;0-9;f;A\r\n10;;0-9;m;A\r\n' > export
printf 'site\tsex\tage\tcount\nCaf\351\tf\t0-9\t12\nA\tm\tunknown\n' > unreadable
for original in in export unreadable; do
  cp "$original" tallies
  ln -sf tallies link
  ln -f tallies second-name
  for name in tallies ./tallies link second-name; do
    for command in '"$PROGRAM" tallies' '"$PROGRAM" link' '"$PROGRAM" < tallies' \
      'cat tallies | "$PROGRAM"' '"$PROGRAM" other'; do
      expect_exit 2 sh -c "$command -o $name"
      cmp "$original" tallies
      cmp "$original" "$name"
    done
  done
done

# So is a file of needs.
printf 'Per;Need;sex;age;amount\r\n1;Water;all;0+;15\r\n' > original
cp original needs
ln -sf needs link
ln -f needs second-name
for name in needs link second-name; do
  expect_exit 2 "$PROGRAM" in --needs needs -o "$name"
  expect_exit 2 "$PROGRAM" in -o "$name"
  cmp original "$name"
done

# An earlier result can be replaced, and a stream can be written to.
"$PROGRAM" in --text > table
for earlier in saved table; do
  expect_exit 0 "$PROGRAM" other --title Later -o "$earlier"
  expect_text "$earlier" '>Later<'
done

"$PROGRAM" in -o /dev/stdout | grep -qF '</svg>'
echo earlier > log
"$PROGRAM" in -o /dev/stdout >> log
expect_text log earlier
expect_text log '</svg>'

# That goes for any link to a stream, but not for the name of the file that the stream goes to.
ln -s /dev/stderr errors
echo earlier > log
"$PROGRAM" in -o errors 2>> log
expect_text log earlier
expect_text log '</svg>'
echo earlier > log
ln -sf log link
expect_exit 2 sh -c '"$PROGRAM" in -o log >> log'
expect_exit 2 "$PROGRAM" in -o link
test "$(cat log)" = earlier

mkfifo pipe
timeout 30 cat pipe > piped &
expect_exit 0 timeout 30 "$PROGRAM" in -o pipe
wait
expect_text piped '</svg>'

# The figures are saved beside a chart, even outside the working folder.
mkdir here may
"$PROGRAM" in > chart
"$PROGRAM" in --csv > figures
for name in ../may/relative "$PWD/may/absolute"; do
  (
    cd here
    expect_exit 0 "$PROGRAM" ../in --csv -o "$name.svg"
    test ! -s out
    cmp ../chart "$name.svg"
    cmp ../figures "$name.csv"
  )
done

# They don't replace tallies through a link, or share one file with the chart.
cp in tallies
ln -s ../tallies may/linked.csv
expect_exit 2 "$PROGRAM" other --csv -o may/linked.svg
expect_text err may/linked.csv
cmp in tallies
test ! -e may/linked.svg

ln -s same.svg may/same.csv
expect_exit 1 "$PROGRAM" in --csv -o may/same.svg
expect_text err may/same.svg

cp chart may/earlier.svg
ln -s earlier.svg may/earlier.csv
expect_exit 2 "$PROGRAM" other --csv -o may/earlier.svg
expect_text err may/earlier.csv
cmp chart may/earlier.svg
test -L may/earlier.csv

# Nor do they replace tallies that are being kept as they're piped in.
expect_exit 2 sh -c '(sleep 1; cat in) | tee teed.csv | "$PROGRAM" --csv -o teed.svg'
expect_text err teed.csv
cmp in teed.csv
test ! -e teed.svg

expect_exit 0 "$PROGRAM" --help
expect_text out --csv
