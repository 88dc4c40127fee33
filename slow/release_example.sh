#!/bin/sh
# Releases README.md's first example, which has to print what's shown there.
set -eu

first_block() {
  awk -v start="\`\`\`$1" 'is_inside && /^```/ { exit } is_inside; $0 == start { is_inside = 1 }' README.md
}

printed=$(first_block stet | tests/ship.sh)
echo "$printed"
[ "$printed" = "$(first_block text)" ]
