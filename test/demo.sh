#!/bin/sh
# Checks that the built demo refuses a bad option with a message, no picture and an exit code of 1.
set -eu

folder=$(mktemp -d)
trap 'rm -rf "$folder"' EXIT

stet build demo/main.stet -o "$folder/demo"

expect_refusal() {
  message=$1
  shift
  status=0
  "$folder/demo" "$@" > "$folder/picture" 2> "$folder/log" || status=$?
  if [ "$status" -ne 1 ] || [ -s "$folder/picture" ] || ! grep -qF "$message" "$folder/log"; then
    echo "demo $* wasn't refused as expected. It exited with $status, and logged:"
    cat "$folder/log"
    exit 1
  fi
}

expect_refusal "the contact angle must be more than 0 degrees and less than 90" --angle 90
expect_refusal \
  "the frame's outline doesn't have three corners that are farther apart than the tolerance" \
  --size 0
