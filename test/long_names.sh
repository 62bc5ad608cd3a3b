#!/bin/sh
# Reads very long names under Node, where strings have other costs than in the built program. It
# fails on a wrong or slow answer.
set -e

if ! command -v node > /dev/null; then
  echo "There's no node here to run the script." | tee "${SKIP_FILE:-/dev/null}"
  exit 0
fi

stet build bench/long_names.stet --js tmp/long_names
node tmp/long_names/long_names.js
