#!/bin/sh
# Runs each example in README.md. If a text block follows one, it has to print just that.
set -eu

mkdir -p tmp
folder=$(mktemp -d tmp/readme.XXXXXX)
trap 'rm -r "$folder"' EXIT

awk -v folder="$folder" '
  /^```stet/ { file = folder "/example" ++count ".stet"; next }
  /^```text/ { file = folder "/example" count ".txt"; next }
  /^```/     { file = ""; next }
  file       { sub("import local/probation", "import probation"); print > file }
' README.md

for example in "$folder"/*.stet; do
  stet run "$example" > "$folder/printed"
  expected=${example%.stet}.txt
  if [ -f "$expected" ]; then diff "$expected" "$folder/printed"; fi
done
