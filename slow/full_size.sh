#!/bin/sh
# Runs scripts from test/ on larger books than the gate has time for. All of them take about
# ten minutes. To run just one, name it, as in `slow/full_size.sh large_imports`.
set -e
cd "$(dirname "$0")/.."
wanted=$1
[ -z "$wanted" ] || grep -q "^run $wanted " slow/full_size.sh || { echo "no runs of $wanted" >&2; exit 2; }

stet build
data=$(mktemp -d)
trap 'rm -rf "$data"' EXIT

# Takes a script's name and its settings. Each run has a new database.
run() {
  script=$1
  shift
  [ "${wanted:-$script}" = "$script" ] || return 0
  echo "== $script $*"
  env "$@" DATA="$(mktemp -d "$data/XXXX")" PORT="${PORT:-18300}" PROGRAM="$PWD/tmp/main" \
    kit/bin/with-database python3 "test/$script.py"
}

run large_imports BOOK_SIZE=200000
run many_sure_duplicates BOOK_SIZE=200000
run contacts_quick_after_merge BOOK_SIZE=200000 GROUP_SIZE=20000 POSTED=20000 PAUSE=70
run every_list_quick_after_merge GROUP_SIZE=20000 OTHERS=10 OPTED_OUT=false
run every_list_quick_after_merge GROUP_SIZE=20000 OTHERS=100 OPTED_OUT='n = 20000'
run every_list_quick_after_merge GROUP_SIZE=20000 OTHERS=1000 OPTED_OUT=true
run every_list_quick_after_merge GROUP_SIZE=20000 OTHERS=5000 OPTED_OUT='n > 20000'
run every_list_quick_after_merge GROUP_SIZE=50000 OTHERS=1000 OPTED_OUT='n > 50000 and n % 2 = 0'
