#!/bin/sh
# The limits on time and memory are for an optimized build. A script in Stet would get a development
# build, which takes about half as much again of each.
set -e
mkdir -p tmp
running=
for name in coming_back hard_webs; do
  stet build "tests/$name.stet" -o "tmp/$name" && "tmp/$name" &
  running="$running $!"
done

status=0
for program in $running; do wait "$program" || status=1; done
exit $status
