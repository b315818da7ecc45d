#!/bin/sh
# Runs each program in README.md, and compares what it prints with what's shown below it.
set -e

dir=$(mktemp -d)
trap 'rm -rf "$dir"' EXIT
cp -R package.stet cutoff.stet core "$dir"
mkdir "$dir/readme"

# `stet add` takes minutes, so the programs run inside a copy of the package, and import it by name.
awk -v dir="$dir/readme" '
  /^```stet$/ { out = dir "/example" ++count ".stet"; next }
  /^```text$/ { out = dir "/example" count ".shown"; next }
  /^```$/ { out = ""; next }
  out { sub("import fill/", "import "); print > out }
' README.md

cd "$dir"
for example in readme/*.stet; do
  stet run "$example" > printed
  diff "${example%.stet}.shown" printed
done
