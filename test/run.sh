#!/bin/sh
# Runs the built program, $PROGRAM, on real files. It starts in an empty folder.
set -eu

# Runs the program, saves what it prints in the files out and err, and checks its exit code.
expect_exit() {
  expected_code=$1
  shift
  code=0
  "$PROGRAM" "$@" > out 2> err || code=$?
  if [ "$code" != "$expected_code" ]; then
    echo "$*: expected exit code $expected_code, but got $code: $(cat err)"
    exit 1
  fi
}

expect_text() {
  grep -qF -- "$1" out || { echo "expected '$1', but got: $(cat out)"; exit 1; }
}

snapshot() { ls -lAR --full-time logs && cksum logs/*; }

mkdir logs
printf '12/04/2019 12:00,-22\260C\r\n13/04/2019 12:00,-23\260C\r\n' > logs/latin1.csv
printf '1551700800 7\n1551704400 8\n' > logs/unix.log

# The machine's zone and language make no difference.
export TZ=NZST-12 LANG=de_DE.UTF-8
snapshot > before
expect_exit 0 logs
expect_text 'fits %d/%m/%Y %H:%M (day, month, year)'
expect_text 'fits %s (seconds since 1970): 4 Mar 2019 12:00:00 to 4 Mar 2019 13:00:00'
snapshot | diff before -

# A copy keeps bytes that aren't UTF-8, and OUT can't be put among the logs by a link.
expect_exit 0 --copy-to dated logs
expect_text 'logs copied to dated: 2 of 2'
printf '%s\260C\r\n' '2019-04-12T12:00:00,12/04/2019 12:00,-22' \
  '2019-04-13T12:00:00,13/04/2019 12:00,-23' | cmp - dated/latin1.csv
ln -s logs shortcut
expect_exit 2 --copy-to shortcut/dated logs
grep -q inside err
expect_exit 2 --copy-to "$PWD/logs/dated" shortcut
grep -q inside err
expect_exit 2 --copy-to dated logs
grep -q exists err
snapshot | diff before -

# A copy that's larger than a file may be leaves nothing, and doesn't stop the next one. That one
# has the longest name there is, with a byte that isn't UTF-8. The C sandbox needs a file too, so
# the limit can't be tiny.
mkdir sizes
yes 13/04/2019 | head -n 250000 > sizes/a
name=$(printf 'b\377%0253d' 0)
cp logs/unix.log "sizes/$name"
(ulimit -f 4096 && expect_exit 2 --copy-to limited sizes)
expect_text 'not copied: a (not written)'
grep -qF "can't copy a: " err
[ "$(ls -A limited | wc -l)" = 1 ]
cmp "limited/$name" dated/unix.log

# A pipe with no writer mustn't hang it, and a link mustn't lead it out of the folder.
mkfifo logs/pipe
ln -s ../before logs/link
expect_exit 2 logs
expect_text "link: NOT READ, it isn't a regular file"
expect_text "pipe: NOT READ, it isn't a regular file"
expect_text 'unix.log: settled'
expect_exit 2 --copy-to some logs
expect_text 'logs copied to some: 2 of 4'
expect_text 'not copied: link (not read)'

# A file that's too large for memory mustn't stop the others. This one takes no room on the disk.
mkdir huge
truncate -s 1T huge/card.img
cp logs/unix.log huge/
expect_exit 2 huge
rm huge/card.img
expect_text 'card.img: NOT READ, the work ran out of memory'
expect_text 'unix.log: settled'

expect_exit 0 --help
expect_text usage
