#!/bin/sh
# These programs' times are for an ordinary build, and a script only gets a development one.
set -eu

mkdir -p tmp
for name in freed limited speed; do
  stet build bench/$name.stet -o tmp/$name
  tmp/$name
done
