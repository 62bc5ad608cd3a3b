#!/bin/sh
# Searches half a million recipes of other shapes than full_size.sh does, and fails on a wrong or
# slow answer.
set -e
stet build bench/shapes.stet -o tmp/shapes
tmp/shapes
