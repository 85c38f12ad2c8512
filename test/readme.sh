#!/bin/sh
# Checks that README.md's files are those in examples/, and that its commands print what it shows.
set -eu

project=$(dirname "$0")/..
mkdir out examples
ln -s "$PROGRAM" out/prazo
cp "$project"/examples/*.prazo examples

# Prints the contents of README.md's code blocks of one kind.
blocks() {
  awk -v kind="$1" '/^```/ { inside = ($0 == "```" kind); next } inside' "$project/README.md"
}

blocks prazo > shown
cat examples/first.prazo examples/flood.prazo | diff shown -

blocks console > shown
[ -s shown ]
sed -n 's/^\$ //p' shown | while read -r command; do
  echo "\$ $command"
  sh -c "$command"
done | diff shown -
