#!/bin/sh
# Runs the built program on a million lines, with a clock reset near the end, and on many logs.
set -eu

mkdir long many
awk 'BEGIN {
  for (i = 0; i < 1000000; i++) {
    t = i % 999000
    printf "%02d/04/2019 %02d:%02d:%02d,-23.5\n", 3 + t / 86400, t / 3600 % 24, t / 60 % 60, t % 60
  }
}' > long/a

code=0
"$PROGRAM" long > out || code=$?
[ "$code" = 1 ]
grep -qF 'closest: %d/%m/%Y %H:%M:%S (day, month, year), which breaks on 1 line' out
grep -qF 'line 999001: 03/04/2019 00:00:00,-23.5' out
grep -qF 'ruled out by line 864001: 13/04/2019 00:00:00,-23.5' out

# With room to read the log but not to examine it, the next one is still settled.
head -n 864001 long/a | tail -n 1 > long/b
code=0
STET_MEMORY=100M "$PROGRAM" long > out 2> err || code=$?
[ "$code" = 2 ]
grep -qF 'a: NOT READ, the work ran out of memory' out
grep -qF 'b: settled' out

mkdir settled
head -n 999000 long/a > settled/a
"$PROGRAM" --copy-to dated settled > out
cut -d , -f 2- dated/a | cmp - settled/a
[ "$(tail -n 1 dated/a)" = '2019-04-14T13:29:59,14/04/2019 13:29:59,-23.5' ]

# The same log without its year gets the same dates from --year.
mkdir yearless
sed 's,/2019,,' settled/a > yearless/a
"$PROGRAM" --year 2019 --copy-to given yearless > out
sed 's,/2019,,' dated/a | cmp - given/a

# With room to examine a log but not to copy it, it's still reported, and the next one is copied.
mkdir wordy
{ echo 13/04/2019; yes x | head -n 1000000; } > wordy/a
cp long/b wordy/b
code=0
STET_MEMORY=50M "$PROGRAM" --copy-to tight wordy > out 2> err || code=$?
[ "$code" = 2 ]
grep -qF 'a: settled' out
grep -qF 'not copied: a (not written)' out
[ "$(ls -A tight)" = b ]

# Wherever a copy runs out of memory, even as it's handed over, its log isn't NOT READ.
mkdir wide
yes "13/04/2019,$(printf '%010000d' 0)" | head -n 2000 > wide/a
for megabytes in 60 70 80 90 100; do
  STET_MEMORY=${megabytes}M "$PROGRAM" --copy-to "wide$megabytes" wide > out 2> err || true
  grep -qF 'a: settled' out
done

# Padding is passed over quickly. Trying it as part of a timestamp would take minutes.
mkdir padded
printf '13/04/2019 12:00,5\n13/04/2019 13:00,5\n13/04/2019 14:' > padded/a
head -c 32M /dev/zero >> padded/a
head -c 32M /dev/zero | LC_ALL=C tr '\0' '\377' >> padded/a
timeout 20 "$PROGRAM" padded > out
timeout 20 "$PROGRAM" --copy-to kept padded > out
LC_ALL=C sed 's/^[^,]*,//' kept/a | cmp - padded/a

sed -n '863501,864500p' long/a > sample
for number in $(seq 200); do cp sample "many/$number"; done
"$PROGRAM" many > out
[ "$(grep -c ': settled, 1 format fits' out)" = 200 ]
"$PROGRAM" --copy-to copies many > out
grep -qF 'logs copied to copies: 200 of 200' out
