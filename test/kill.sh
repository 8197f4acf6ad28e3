#!/bin/sh
# Kills a real print while its printer is jammed on the second of three sheets.
set -eu

wait_until() {
  for _ in $(seq 300); do
    if "$@"; then return; fi
    sleep 0.1
  done
  echo "gave up waiting for: $*"
  exit 1
}

cat > printer <<'END'
#!/bin/sh
cat >> tray
if grep -q 'SHEET 2:' tray; then
  # The lock shows whether this, or anything that it started, is still running.
  flock printer.lock sh -c 'touch jammed; sleep 60'
fi
END
chmod +x printer

printf 'sku,price,name,aisle,bay,shelf\na,5,A,1,1,1\nb,5,B,2,1,1\nc,5,C,3,1,1\n' > catalog.csv
printf 'sku,price\na,4\nb,4\nc,6\n' > changes.csv
"$PROGRAM" store init catalog.csv
"$PROGRAM" store change changes.csv

"$PROGRAM" store print --via ./printer &
print=$!
wait_until test -e jammed
"$PROGRAM" store status | grep 'A print is running'
kill -KILL "$print"
wait "$print" || [ $? = 137 ]
wait_until flock -n printer.lock true

"$PROGRAM" store status > status
diff - status <<'END'
Held back: 1 increase
To print: 2 labels
  S2T needs printing again: 1 label
To hang: 1 sheet
  S1J in aisle 1: 1 label
Might be hanging, to find and discard: 1 label
  2-01U  b  B  4.00  aisle 2, bay 1, shelf 1
END

"$PROGRAM" store print > pages
[ "$(grep -c SHEET pages)" = 2 ]
[ "$(grep -o 'REPRINT of [0-9]*-[0-9A-Z]*' pages)" = 'REPRINT of 2-01U' ]
printf 'sku,price\na,4.00\nb,4.00\nc,5.00\n' | diff - store/register.csv

# A printing program that's killed has failed, so its sheet is in doubt too.
printf '#!/bin/sh\ncat > /dev/null\nkill -KILL $$\n' > printer
printf 'sku,price\na,3\n' > changes.csv
"$PROGRAM" store change changes.csv
if "$PROGRAM" store print --via ./printer 2> error; then exit 1; fi
grep 'may not have printed: .* was killed' error
"$PROGRAM" store print | grep 'REPRINT of 6-01'
