#!/bin/sh
# Runs test/large_office.mjs with all 2,000 schools confirming, which takes over a minute. Run
# `stet build` first.
project=$(cd "$(dirname "$0")/.." && pwd)
folder=$(mktemp -d) && cd "$folder" || exit
trap 'rm -r "$folder"' EXIT
export PORT="${PORT:-8089}"
ORDER_COUNT=2000 PROGRAM="$project/tmp/main" URL="http://127.0.0.1:$PORT" node "$project/test/large_office.mjs"
