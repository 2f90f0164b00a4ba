#!/bin/sh
# Runs the commands in README.md's console blocks, which have to print what's shown there.
set -eu

folder=$(mktemp -d)
trap 'rm -rf "$folder"' EXIT

sed -n '/^```console$/,/^```$/p' README.md | grep -v '^```' > "$folder/shown"
mkdir "$folder/examples" "$folder/tmp"
cp examples/order.json "$folder/examples/"
cp "$PROGRAM" "$folder/tmp/main"
cd "$folder"

sed -n 's/^\$ //p' shown | while read -r command; do
  printf '$ %s\n' "$command"
  sh -c "$command" < /dev/null
done > printed

diff shown printed
