#!/bin/sh
# Runs test/merged_books.py on books of other shapes, which takes several minutes.
set -e
cd "$(dirname "$0")/.."
stet build
data=$(mktemp -d)
trap 'rm -rf "$data"' EXIT

try() {
  echo "$1 merged, $2 others, opted out if $3"
  GROUP_SIZE=$1 OTHERS=$2 OPTED_OUT=$3 DATA=$(mktemp -d "$data/XXXX") PORT=${PORT:-18300} \
    PROGRAM=$PWD/tmp/main kit/bin/with-database python3 test/merged_books.py
}

try 20000 10 false
try 20000 100 'n = 20000'
try 20000 1000 true
try 20000 5000 'n > 20000'
try 50000 1000 'n > 50000 and n % 2 = 0'
