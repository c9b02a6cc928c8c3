#!/bin/sh
# Runs the built program, $PROGRAM, in an empty folder.
set -e

printf 'station,x,y,z\n7,1,2,6356752\n' > stations.csv
printf 'time,station,satellite,signal,range,phase,strength\n2027-01-07T08:00:00Z,7,64,32,5,-6,40\n' > in.csv

# A pipe gets the same bytes as a file.
"$PROGRAM" pack in.csv -s stations.csv -o saved.bin
"$PROGRAM" pack - -s stations.csv -o - < in.csv | cmp - saved.bin

"$PROGRAM" decode saved.bin > decoded.csv
grep -qx '2027-01-07T08:00:00.000Z,7,64,32,5.000,-6.000,40,1.0000,2.0000,6356752.0000' decoded.csv

# Output that's lost isn't reported as a success.
if [ -w /dev/full ]; then
  code=0
  "$PROGRAM" decode saved.bin > /dev/full || code=$?
  [ "$code" = 3 ]

  code=0
  "$PROGRAM" plan in.csv -s stations.csv > /dev/full || code=$?
  [ "$code" = 3 ]
fi
