#!/bin/sh
# slow/run [SCRIPT ...]: builds the program, and runs each script on an empty database of its own,
# as `stet test --scripts` does for those in test/. With no script, it runs all that are in slow/.
# Run it from the project's top. PORT is the port to use.
set -eu
[ $# -gt 0 ] || set -- slow/*.py
stet build

unset DATABASE_URL
export PROGRAM="$PWD/tmp/main" PORT="${PORT:-8181}"
export URL="http://127.0.0.1:$PORT"
folder=$(mktemp -d)
trap 'rm -rf "$folder"' EXIT

for script in "$@"; do
  echo "== $script"
  DATA=$(mktemp -d "$folder/XXXXXX") kit/bin/with-database "$script"
done
