#!/bin/sh
# Gives each of 20,000 items a display, and one of them 2,000 more. Then raises every price, ends
# the displays, and cancels a cut once they're back.
set -eu

prices() { seq 20000 | awk -v price="$1" 'BEGIN { print "sku,price" } { print $1 "," price }'; }
sheets() { grep -o 'confirm S[0-9A-Z]*' pages | cut -c9-; }

seq 20000 | awk 'BEGIN { print "sku,price,name,aisle,bay,shelf" }
  { print $1 ",5.00,Item " $1 "," $1 % 40 "," $1 % 37 ",1" }' > catalog.csv
seq 20000 | awk 'BEGIN { print "sku,aisle,bay,shelf" }
  { print $1 ",50," $1 ",1" } $1 <= 2000 { print "1,60," $1 ",1" }' > displays.csv
prices 6.00 > changes.csv

"$PROGRAM" store init catalog.csv
"$PROGRAM" store place displays.csv | grep -x 'Added: 22,000 displays'
"$PROGRAM" store change changes.csv | grep -x 'To print: 42,000 labels'
"$PROGRAM" store print > pages
[ "$(grep -o 'SKU [0-9]*' pages | wc -l)" = 42000 ]

# The last sheet has only the first item's labels.
"$PROGRAM" store confirm $(sheets | sed '$d') > confirmed
sed 's/^1,6/1,5/' changes.csv | cmp - store/register.csv

"$PROGRAM" store unplace displays.csv | grep -x 'To take down: 22,000 labels'
cmp changes.csv store/register.csv
"$PROGRAM" store status | grep -x 'Might be hanging, to find and discard: 22,000 labels'

"$PROGRAM" store place displays.csv
"$PROGRAM" store print > pages
"$PROGRAM" store confirm $(sheets) > confirmed
prices 0.60 > slip.csv
"$PROGRAM" store change slip.csv | grep -x 'To print: 42,000 labels'
"$PROGRAM" store cancel $(seq 20000) > cancelled
cmp changes.csv store/register.csv
"$PROGRAM" store status | grep -x 'To print: 0 labels'
