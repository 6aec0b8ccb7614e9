#!/bin/sh
# The limits on time and memory are for an optimized build. A script in Stet would get a development
# build, which takes about half as much again of each.
set -e
mkdir -p tmp
stet build tests/coming_back.stet -o tmp/coming_back
tmp/coming_back
