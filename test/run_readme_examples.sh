#!/bin/sh
# Runs each whole program in README.md, and compares what it prints with the text that follows it.
set -eu

. test/helpers/enter_caller.sh

awk '
  /^```stet/ { block = "code"; code = ""; next }
  /^```text/ { block = "text"; count++; printf "%s", code > (count ".example"); next }
  /^```/ { block = "" }
  block == "code" { code = code $0 "\n" }
  block == "text" { print > (count ".expected") }
' "$package/README.md"

for example in *.example; do
  cp "$example" src/main.stet

  # Only a release holds a program to its `must` line.
  if grep -q '^must ' "$example"; then
    stet release
    cp out/main caller
  else
    stet build src/main.stet --dev -o caller
  fi

  ./caller > printed
  diff "${example%.example}.expected" printed
done
