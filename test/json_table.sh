#!/bin/sh
# The README's example reads a table. It refuses a misspelled key, which would lose its bound.
. test/common.sh

readme_block stet table.json | build example
readme_block json '"rows"' >table.json
test "$(tmp/example)" = "five axles: truck"

readme_block json '"rows"' | sed s/axles/axels/ >table.json
stops_after "" axels tmp/example
