#!/bin/sh
# Runs bench/main.stet, optimized as a user's program would be.
set -eu

folder=$(mktemp -d)
trap 'rm -rf "$folder"' EXIT

stet build bench/main.stet -o "$folder/bench"
"$folder/bench"
