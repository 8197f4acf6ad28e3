#!/bin/sh
# Takes the built program, $PROGRAM, through a day's work. It runs in an empty folder.
set -eu

expect_register() {
  actual=$(tail -n +2 store/register.csv | paste -s -d " ")
  [ "$actual" = "$1" ] || { echo "expected the register to say $1, but it says $actual"; exit 1; }
}

printf 'sku,price,name,aisle,bay,shelf\ntea,5,Green tea,2,1,1\njam,3,Plum jam,1,4,2\n' > catalog.csv
printf 'sku,price\ntea,4\njam,3.50\n' > changes.csv

"$PROGRAM" store init catalog.csv
"$PROGRAM" store change changes.csv
expect_register 'tea,4.00 jam,3.00'

"$PROGRAM" store print > pages
[ "$(grep -c SHEET pages)" = 2 ]
expect_register 'tea,4.00 jam,3.00'

"$PROGRAM" store confirm S1J S2T
expect_register 'tea,4.00 jam,3.50'

# The registers aren't made to load a file that hasn't changed, and a lost one is put back.
inode=$(stat -c %i store/register.csv)
"$PROGRAM" store status
[ "$(stat -c %i store/register.csv)" = "$inode" ]
rm store/register.csv
"$PROGRAM" store status
expect_register 'tea,4.00 jam,3.50'
