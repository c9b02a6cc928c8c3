#!/bin/sh
# However a table and the output are named, pack refuses to save over that table, and only over it.

printf 'station,x,y,z\n7,1,2,6356752\n' > stations.csv
printf 'time,station,satellite,signal,range,phase,strength\n2027-01-07T08:00:00Z,7,1,1,5,-6,40\n' > in.csv
"$PROGRAM" pack in.csv -s stations.csv -o broadcast 2> /dev/null || exit 1
ln -s table symlink
names="table ./table symlink hard_link"
status=0

# Packs with these arguments, which read a copy of the original from `table` or standard input.
check() {
  original=$1
  shift
  for out in $names; do
    rm -f table hard_link && cp "$original" table && ln table hard_link
    said=$("$PROGRAM" pack "$@" -o "$out" < table 2>&1)
    if [ "$? $said" != "2 paver: --out is one of the inputs" ] || ! cmp -s "$original" "$out"; then
      echo "not refused: pack $* -o $out < table"
      status=1
    fi
  done

  cp "$original" table && cp "$original" lookalike
  if ! "$PROGRAM" pack "$@" -o lookalike < table 2> /dev/null || ! cmp -s broadcast lookalike; then
    echo "not saved: pack $* -o lookalike < table"
    status=1
  fi
}

for name in $names /dev/stdin -; do check in.csv "$name" -s stations.csv; done
for name in $names /dev/stdin; do check stations.csv in.csv -s "$name"; done
exit $status
