#!/bin/sh
# Callers copy the README's examples, so each has to build as it stands, and print what's shown.
. test/common.sh

for example in readme/*.stet; do
  build "$(basename "$example" .stet)" <"$example"
done

for shown in readme/*.text; do
  "tmp/$(basename "$shown" .text)" >printed
  diff "$shown" printed
done
