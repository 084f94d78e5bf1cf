#!/bin/sh
# Tests the built program, $PROGRAM, with real files, locks and signals. It runs in an empty folder.
set -eu

# expect_exit CODE COMMAND...: runs the command, and saves what it prints in the files out and err.
expect_exit() {
  expected_code=$1
  shift
  code=0
  "$@" > out 2> err || code=$?
  if [ "$code" != "$expected_code" ]; then
    echo "$*: expected exit code $expected_code, but got $code: $(cat err)"
    exit 1
  fi
}

mkdir -p basin/gauges/alder
printf 'start 2024-01-01\ngauge alder to=mouth travel=1\njunction mouth\n' > basin/river.txt
alder=basin/gauges/alder/2024.csv
printf 'date,flow\n2024-01-01,10\n2024-01-02,20\n' > $alder

expect_exit 0 "$PROGRAM" --once basin
printf 'date,flow\n2024-01-01,0\n2024-01-02,10\n2024-01-03,20\n' | diff - basin/stations/mouth.csv

# A file that's open for writing is refused, though what it has so far is valid.
exec 3>> $alder
expect_exit 1 "$PROGRAM" --once basin
grep -q 'still being written' err
exec 3>&-

# A pipe is refused without waiting for a writer, and a link isn't followed.
mkfifo basin/gauges/alder/pipe.csv
expect_exit 1 "$PROGRAM" --once basin
rm basin/gauges/alder/pipe.csv
ln -s 2024.csv basin/gauges/alder/link.csv
expect_exit 1 "$PROGRAM" --once basin
rm basin/gauges/alder/link.csv

# A long archive of daily files is unpacked in the wrong place. Each is pointed out, in good time.
(cd basin/gauges && seq -f %g.csv 20000 | xargs touch)
expect_exit 1 timeout 30 "$PROGRAM" --once basin
[ "$(grep -c "there's no such gauge" err)" = 20000 ]
