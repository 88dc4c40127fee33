#!/bin/sh
# Reads a program's code, adds the package to it as README.md says, and releases it. Prints what the
# release prints, which has to be what an ordinary build does. It runs in the package's folder.
set -eu

package=$PWD
folder=$(mktemp -d)
trap 'rm -rf "$folder"' EXIT
cd "$folder"

stet new app tool empty > /dev/null
cd app
stet add "$package" wind/campbell > /dev/null
cat > src/main.stet

# A release proves the package's claims again. A user doesn't have our cache, so it's left out.
stet release --fresh >&2
stet build >&2

out/main > ../released
tmp/main > ../built
diff ../built ../released >&2
cat ../released
