#!/bin/sh
# Makes the largest turns in an optimized build. The benchmark checks their reports and times.
set -eu
folder=$(mktemp -d)
trap 'rm -rf "$folder"' EXIT

stet build bench/turns.stet -o "$folder/turns"
"$folder/turns"
