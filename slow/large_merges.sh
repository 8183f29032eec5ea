#!/bin/sh
# Runs test/large_merges.py on a book of 200,000, which takes a few minutes.
set -e
cd "$(dirname "$0")/.."
stet build
data=$(mktemp -d)
trap 'rm -rf "$data"' EXIT
BOOK_SIZE=200000 DATA=$data PORT=${PORT:-18300} PROGRAM=$PWD/tmp/main \
  kit/bin/with-database python3 test/large_merges.py
