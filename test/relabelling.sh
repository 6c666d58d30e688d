#!/bin/sh
# Holds large lists, and lists that have shrunk, to the amortised bound.
set -e
mkdir -p tmp
stet build relabelling.stet -o tmp/relabelling
tmp/relabelling
