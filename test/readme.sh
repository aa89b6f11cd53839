#!/bin/sh
# Runs the commands of README.md's example with the built program, $PROGRAM, and checks that they
# print just what it shows. It runs in an empty folder.
set -eu

project=$(dirname "$0")/..
cp -R "$project/example" example
sed -n '/^```console$/,/^```$/p' "$project/README.md" | grep -v '^```' > shown
sed -n 's/^\$ //p' shown | while read -r command; do
  echo "\$ $command"
  sh -c "$(echo "$command" | sed 's|^tmp/main|"$PROGRAM"|')"
done > printed
diff shown printed
