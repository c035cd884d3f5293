#!/bin/sh
# Runs each command on a line with a backlog of 10,000 photos, and releases an order of that size.
set -eu

retouch() { "$PROGRAM" line "$@"; }

mkdir in
seq 10000 | (cd in && split -l 1 -a 5 -d --additional-suffix=.jpg - '')
retouch setup --outlining 20 --retouching 40 --inspection 10 --spare 4
retouch add big in/*.jpg > /dev/null

retouch claim outlining asha > /dev/null
retouch finish asha > /dev/null
retouch claim retouching rafi > /dev/null
retouch finish rafi > /dev/null
retouch claim inspection mita > /dev/null
retouch pass mita > /dev/null
retouch board | grep -q '^big  *1/10000  *in progress$'

# A rush order overtakes the backlog, and counts toward its pace.
retouch due big 2027-01-10T12:00Z > /dev/null
retouch add rush in/0000[01].jpg --due 2027-01-10T17:30+06:00 > /dev/null
retouch claim outlining asha 2> /dev/null | grep -q '/rush\.1/'
retouch board --now 2027-01-10T11:00Z | grep -q '^big .* 1h00m  *10001  *in progress$'

# The rest pass by hand, since taking each through the stages would take too long here.
mv line/orders/big/incoming/* line/orders/big/passed/
if retouch release big 2> err; then exit 1; fi
[ "$(grep -c '^retouch: big\.[0-9]* has no checksum' err)" = 9999 ]

sha256sum in/*.jpg | awk '{
  record = "line/orders/big/checksums/big." NR
  print "{\"sha256\":\"" $1 "\"}" > record
  close(record)
}'

# A refusal names every changed image, however many there are.
cp -R line changed
for photo in changed/orders/big/passed/*/*.jpg; do echo blurred >> "$photo"; done
if "$PROGRAM" changed release big 2> err; then exit 1; fi
[ "$(grep -c '^retouch: big\.[0-9]* has changed' err)" = 10000 ]

# It also names every copy in the delivery that's now the last one, and keeps them all.
cp -R in changed/orders/big/delivery
if "$PROGRAM" changed release big 2> err; then exit 1; fi
[ "$(grep -c '^retouch: orders/big/delivery/.* would be lost' err)" = 10000 ]
diff -r in changed/orders/big/delivery

# A refusal names every image that has no second file, too. Then each gets one.
cp -R line layered
if "$PROGRAM" layered release big --also psd 2> err; then exit 1; fi
[ "$(grep -c '^retouch: big\.[0-9]* has no second file' err)" = 10000 ]

cp -R in both
for photo in layered/orders/big/passed/*/*.jpg; do
  second=${photo%.jpg}.psd
  echo "$second" > "$second"
  echo "$second" > "both/${second##*/}"
done
diff -r both "$("$PROGRAM" layered release big --also psd)"

# This one starts from what an interrupted release left.
cp -R in line/orders/big/delivery
diff -r in "$(retouch release big)"
