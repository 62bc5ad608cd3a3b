#!/bin/sh
# Searches half a million recipes with a cupboard, with ingredients that are ruled out or must be
# used, and with a cap on what's missing. It fails on a wrong or slow answer.
set -e
stet build bench/kitchens.stet -o tmp/kitchens
tmp/kitchens
