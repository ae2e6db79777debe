#!/bin/sh
# Runs test/many_readers.py with clerks entering all 20,000 readers, which takes over a minute. It
# uses the program that `stet build` wrote, and a database of its own.
set -e
top=$(cd "$(dirname "$0")/.." && pwd)
work=$(mktemp -d)
trap 'rm -rf "$work"' EXIT
cd "$work"
unset DATABASE_URL DATA
PROGRAM=$top/tmp/main PORT=${PORT:-8090} "$top/kit/bin/with-database" "$top/test/many_readers.py" 20000
