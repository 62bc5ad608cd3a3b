#!/bin/sh
# Runs the benchmark, which fails on a wrong or slow answer. Unlike the other tests, it has half a
# million recipes and uses the processor's real vector instructions.
set -e
stet build bench/main.stet -o tmp/bench
tmp/bench
