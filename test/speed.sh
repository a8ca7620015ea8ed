#!/bin/sh
# The times in bench/speed.stet are for an ordinary build, and a script only gets a development one.
set -eu

mkdir -p tmp
stet build bench/speed.stet -o tmp/speed
tmp/speed
