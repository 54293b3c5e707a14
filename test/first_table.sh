#!/bin/sh
# The tests have one copy of the README's first table, and this keeps it true.
. test/common.sh

table_in() { sed -n 's/^pub //; /^const tariff/,/^]/p'; }

readme_block stet 'const tariff' | table_in >shown
test -s shown
table_in <"$package/tests/helpers.tests" | diff shown -
