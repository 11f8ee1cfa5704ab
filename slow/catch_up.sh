#!/bin/sh
# Runs test/catch_up.py with papers that are up to one and four months late. It takes some minutes.
# Run it from the project's top, after `stet build`.
set -e
unset DATABASE_URL
data=$(mktemp -d)
trap 'rm -r "$data"' EXIT
for days in 30 120; do
  DATA=$data/$days PROGRAM=tmp/main PORT=${PORT:-8080} kit/bin/with-database test/catch_up.py $days
done
