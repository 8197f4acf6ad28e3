#!/bin/sh
# Runs the commands on a store of 50,000 items. It reprices them all, half up and half down, and
# prints and confirms their labels. Then it takes the confirmations back, cancels the list and
# discards the labels. Last come an unconfirm and a list that both have to fail.
set -eu

seq 50000 | awk 'BEGIN { print "sku,price,name,aisle,bay,shelf" }
  { print $1 ",5.00,Item " $1 "," $1 % 40 "," $1 % 37 "," $1 % 5 }' > catalog.csv
seq 50000 | awk 'BEGIN { print "sku,price" } { print $1 "," ($1 % 2 ? "4.00" : "6.00") }' > changes.csv

"$PROGRAM" store init catalog.csv
"$PROGRAM" store change changes.csv
"$PROGRAM" store print > pages
sed 's/6\.00/5.00/' changes.csv | cmp - store/register.csv

grep -o 'SKU [0-9]*' pages | cut -c5- | sort -n > printed
seq 50000 | cmp - printed
grep -o 'aisle [0-9]*, bay [0-9]*, shelf [0-9]*' pages | sort -c -k2,2n -k4,4n -k6,6n

sheets=$(grep -o 'confirm S[0-9A-Z]*' pages | cut -c9-)
"$PROGRAM" store confirm $sheets > confirmed
cmp changes.csv store/register.csv
"$PROGRAM" store status | grep -x 'To hang: 0 sheets'

# None of it was up after all.
"$PROGRAM" store unconfirm $sheets > unconfirmed
[ "$(grep -c '; hang ' unconfirmed)" = 50000 ]
sed 's/6\.00/5.00/' changes.csv | cmp - store/register.csv

# The whole list was a mistake. Each cut stands until its label is in the bin.
"$PROGRAM" store cancel $(seq 50000) > cancelled
[ "$(grep -c '5.00 is held until you discard' cancelled)" = 25000 ]
"$PROGRAM" store confirm $sheets > confirmed
[ "$(grep -c 'which was cancelled' confirmed)" = 50000 ]
"$PROGRAM" store discard $sheets > discarded
cut -d, -f1,2 catalog.csv | cmp - store/register.csv
"$PROGRAM" store status | grep -x 'To print: 0 labels'

# No label of those sheets counts now, so unconfirm names them all, and fails.
code=0
"$PROGRAM" store unconfirm $sheets > unconfirmed 2> errors || code=$?
[ "$code" = 1 ]
[ "$(grep -c 'check that shelf' errors)" = 50000 ]

# A list adds 50,000 items, and only its last row is an old SKU with more zeros.
{ seq 50001 100000; echo 0050000; } |
  awk 'BEGIN { print "sku,price,name,aisle,bay,shelf" } { print $1 ",5.00,Item,1,1,1" }' > more.csv
"$PROGRAM" store change more.csv 2>&1 | grep 'SKU 0050000 .* SKU 50000 '
cut -d, -f1,2 catalog.csv | cmp - store/register.csv
