#!/bin/bash
# Runs README.md's examples against the built server. Each `#>` line has to be part of the reply to
# the command above it.
set -eu
readme=$(dirname "$0")/../README.md
command -v curl >/dev/null || { echo "curl isn't installed" >"$SKIP_FILE"; exit 0; }

MANAGER_NAME=meg MANAGER_PASSWORD='a long password' "$PROGRAM" >server.log 2>&1 &
server=$!
trap 'kill $server' EXIT
curl -s --retry 30 --retry-delay 1 --retry-connrefused "$URL/healthz" >/dev/null

last_reply_has() {
  tail -n 1 replies | grep -qF -- "$1" && return
  echo "README.md shows $1, but the reply was $(tail -n 1 replies)" >&2
  exit 1
}

sed -n '/^```sh$/,/^```$/{/^```/!p;}' "$readme" | sed "s/^#> \(.*\)/last_reply_has '\1'/" >examples
grep -q last_reply_has examples
source ./examples >replies
