#!/bin/sh
# Runs each program in README.md, and checks that it prints the text that's shown below it.
set -e

folder=$(mktemp -d)
trap 'rm -rf "$folder"' EXIT
cp *.stet "$folder"
mkdir "$folder/examples"

awk -v examples="$folder/examples" '
  /^```stet$/ { count += 1; file = examples "/example" count ".stet"; next }
  /^```text$/ { file = examples "/example" count ".txt"; next }
  /^```$/ { file = ""; next }
  file { sub("^import vendor/fixpoint ", "import fixpoint "); print > file }
' README.md

cd "$folder"
for program in examples/*.stet; do
  stet run "$program" > printed.txt
  diff "${program%.stet}.txt" printed.txt
done
