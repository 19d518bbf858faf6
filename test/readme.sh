#!/bin/sh
# Runs each of README.md's examples, and compares what it prints with the block that follows it.
set -e
rm -rf tmp/readme
mkdir -p tmp/readme
awk '
  /^```stet/ { count += 1; file = "tmp/readme/example" count ".stet"; next }
  /^```text/ { file = "tmp/readme/example" count ".txt"; next }
  /^```/ { file = "" }
  file { sub("^import local/", "import "); print > file }
' README.md
for example in tmp/readme/*.stet; do
  stet run "$example" > tmp/readme/printed
  diff "${example%.stet}.txt" tmp/readme/printed
done
