#!/bin/sh
# Runs the commands in README.md's examples, and checks that they print just what's shown.
set -eu

top=$(dirname "$0")/..
cp -R "$top/samples" samples
mkdir tmp
ln -s "$PROGRAM" tmp/main

sed -n '/^```console$/,/^```$/p' "$top/README.md" | grep -v '^```' > shown
sed -n 's/^\$ //p' shown | while read -r command; do
  echo "\$ $command"
  sh -c "$command"
done > printed

diff shown printed
