#!/bin/sh
# Adds the package to a new project as README.md says, and releases a program that divides. Then
# does the same for a library. With nothing cached, that takes a few minutes. Run it from the
# package's top.
set -e
package=$PWD
work=$(mktemp -d)
trap 'rm -rf "$work"' EXIT

# Writes a file from test/ as a user would have.
write() {
  sed 's|^import mulwindow|import local/mulwindow|' "$package/test/$1" > "$2"
}

mkdir "$work/program" "$work/library"
cd "$work/program"
stet new . tool empty > /dev/null
stet add "$package" local/mulwindow
write user_program.stet src/main.stet
stet release
out/main

cd "$work/library"
stet new . package empty --name library > /dev/null
stet add "$package" local/mulwindow
write user_library.stet library.stet
stet release
