#!/bin/sh
# Runs each program in speed_tests/. Their times are for an ordinary build, and as scripts in this
# folder they would only get a development one.
set -eu

mkdir -p tmp
for program in speed_tests/*.stet; do
  name=$(basename "$program" .stet)
  stet build "$program" -o "tmp/$name"
  "tmp/$name"
done
