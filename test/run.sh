#!/bin/sh
# Runs the built program, $PROGRAM, in an empty folder.
set -eu

cat > ops.csv <<END
id,operation,seconds,machine,after,station
a,Join shoulders,30,overlock,,1
b,Trim <ends> & turn,2,,a,1
c,Hem,10,coverstitch,b,2
END

"$PROGRAM" ops.csv --quantity 11000 --start 2027-01-11 --ship 2027-01-23 -o chart.svg 2> summary
grep -qF 'Present line: Late.' summary
grep -qF 'Proposed line: On time.' summary
grep -qF 'Trim &lt;ends&gt; &amp; turn' chart.svg

code=0
"$PROGRAM" missing.csv --quantity 1 --start 2027-01-11 --ship 2027-01-23 2> error || code=$?
[ "$code" = 2 ]
grep -qF 'no such file or folder' error
