#!/bin/sh
# README.md's first example is the demo, and prints what README.md shows.
set -e
work=$(mktemp -d)
trap 'rm -rf "$work"' EXIT

first_block() {
  awk -v fence="\`\`\`$1" '$0 == fence { on = 1; next } on && /^```/ { exit } on' README.md
}

first_block stet | diff - demo/main.stet
first_block text > "$work/expected"

# It runs on a copy of the samples, since it saves a summary beside them.
stet build demo/main.stet --dev -o "$work/program"
cp -r demo "$work"
cd "$work"
./program > printed
diff expected printed
