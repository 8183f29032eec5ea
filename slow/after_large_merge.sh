#!/bin/sh
# Runs test/after_large_merge.py on a book of 200,000, which takes a few minutes.
set -e
cd "$(dirname "$0")/.."
stet build
data=$(mktemp -d)
trap 'rm -rf "$data"' EXIT
GROUP_SIZE=20000 POSTED=20000 BOOK_SIZE=200000 PAUSE=70 \
  DATA=$data PORT=${PORT:-18300} PROGRAM=$PWD/tmp/main \
  kit/bin/with-database python3 test/after_large_merge.py
