#!/bin/sh
# Runs the examples in README.md in order, and checks that they print just what it shows. An sh
# block has only commands, and a console block has each command after "$ ", and then its output.
set -eu

awk '/^```/ { kind = substr($0, 4); next }
  kind == "sh" { print > "examples.sh" }
  kind == "console" { if (sub(/^\$ /, "")) print > "examples.sh"; else print > "expected" }
' "$(dirname "$0")/../README.md"

mkdir bin
ln -s "$PROGRAM" bin/shelf
PATH="$PWD/bin:$PATH" sh -e examples.sh > actual 2>&1 || { cat actual; exit 1; }
diff expected actual
