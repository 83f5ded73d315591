#!/bin/sh
# Runs README.md's commands on the built program, and expects the output that it shows.
set -eu
project=$(dirname "$0")/..

mkdir tmp
cp "$PROGRAM" tmp/main
cp -R "$project/example" .

sed -n '/^```console$/,/^```$/p' "$project/README.md" | grep -v '^```' > shown
grep '^\$ tmp/main ' shown > commands
cut -c 3- commands | sh -e > out
grep -v '^\$ ' shown | diff - out
