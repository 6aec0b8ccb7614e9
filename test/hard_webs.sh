#!/bin/sh
# The limits on time and memory are for an optimized build. A script in Stet would get a development
# build, which takes about half as much again of each.
set -e
mkdir -p tmp
stet build tests/hard_webs.stet -o tmp/hard_webs
tmp/hard_webs
