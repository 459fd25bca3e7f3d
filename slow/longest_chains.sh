#!/bin/sh
# Runs test/lending.py with 1,000 borrowings in every open chain. Loading those takes a few minutes,
# so the gate doesn't run this. Run it from the project's top.
set -eu
stet build
DATA=$(mktemp -d)
trap 'rm -rf "$DATA"' EXIT
PORT=${PORT:-8097}
export DATA PORT PROGRAM=tmp/main URL="http://127.0.0.1:$PORT"

# The script needs an empty database, which this starts.
env -u DATABASE_URL kit/bin/with-database test/lending.py 1000
