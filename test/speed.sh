#!/bin/sh
# The limits in speed/ are for optimized code. As a .stet script here, it would run 2.5 times slower.
set -e
mkdir -p tmp
stet build speed/main.stet -o tmp/speed
tmp/speed
