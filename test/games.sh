#!/bin/sh
# Plays the benchmark's games at full size in an optimized build, which unlike the other tests uses
# real vector instructions. The totals are those of the package before it was tuned.
set -eu
folder=$(mktemp -d)
trap 'rm -rf "$folder"' EXIT

check() {
  total=$("$folder/games" "$1")
  if [ "$total" != "total $2" ]; then
    echo "$1 gave $total, and not $2"
    exit 1
  fi
}

stet build bench/games.stet -o "$folder/games"
check wide 39388012677
check five 12257490
check vast 2605504827277
check tiny 16867028

stet build bench/games.stet --no-avx512 -o "$folder/games"
check wide 39388012677
