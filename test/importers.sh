#!/bin/sh
# Checks that a user's code can meet each call's conditions, with no warning and no guard left but
# its own panics. `stet check` proves no more than their release would, where `stet prove` here
# could use claims that theirs can't. slow/release.sh makes the releases themselves.
set -e
mkdir -p tmp
for file in test/user_program.stet test/user_library.stet; do
  stet check -v "$file" > tmp/importers.txt
  if grep "^$file:" tmp/importers.txt | grep -v "It's an explicit panic"; then exit 1; fi
done
