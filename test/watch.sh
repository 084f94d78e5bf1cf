#!/bin/sh
# Tests the built watcher, $PROGRAM, against the real kernel. It runs in an empty folder.
set -eu

# wait_for TEST...: waits up to thirty seconds for the test to pass.
wait_for() {
  for _ in $(seq 300); do
    if "$@"; then return; fi
    sleep 0.1
  done
  echo "still not true: $*"
  cat out err
  exit 1
}

readings() { printf 'date,flow\n2024-01-01,%s\n2024-01-02,%s\n' "$1" "$2"; }
mouth_has() { grep -qsx "$1" basin/stations/mouth.csv; }
has_printed() { [ "$(grep -c "$2" out)" = "$1" ]; }
own_files() { stat -c '%n %i %y' basin/stations/* basin/accepted/* basin/corrections.log; }

mkdir -p basin/gauges/alder basin/gauges/birch
cat > basin/river.txt <<'END'
start 2024-01-01
gauge alder to=mouth travel=0
gauge birch to=mouth travel=0
junction mouth
END
alder=basin/gauges/alder/2024.csv
birch=basin/gauges/birch/2024.csv
readings 10 20 > $alder
readings 1 2 > $birch

"$PROGRAM" basin > out 2> err &
watcher=$!
trap 'kill $watcher 2> /dev/null || true' EXIT
wait_for has_printed 1 '^Wrote'

# A file is renamed into place. The other tributary's file is left alone.
birch_before=$(stat -c '%i %y' basin/stations/birch.csv)
readings 10 30 > $alder.part
mv $alder.part $alder
wait_for has_printed 2 '^Wrote'
mouth_has 2024-01-02,32
[ "$(stat -c '%i %y' basin/stations/birch.csv)" = "$birch_before" ]

# The same values are resent in another form, in a folder that replaces the old one.
before=$(own_files)
mkdir fresh
printf 'flow,date\r\n30,2024-01-02\r\n10,2024-01-01\r\n' > fresh/2024.csv
mv basin/gauges/alder old
mv fresh basin/gauges/alder
wait_for grep -q '^No station file changed' out
[ "$(own_files)" = "$before" ]

# An upload pauses where the file is valid but cut short. Only its own gauge waits for it.
exec 3> $alder
printf 'date,flow\n2024-01-01,10\n' >&3
readings 1 3 > $birch
wait_for mouth_has 2024-01-02,33
printf '2024-01-02,400\n' >&3
exec 3>&-
wait_for mouth_has 2024-01-02,403

# A file is renamed into place while it's still open, so no write to it has been seen by that name.
exec 3> $alder.part
printf 'date,flow\n2024-01-01,10\n' >&3
mv $alder.part $alder
wait_for grep -q 'still being written' err
mouth_has 2024-01-02,403
printf '2024-01-02,500\n' >&3
exec 3>&-
wait_for mouth_has 2024-01-02,503

# The kernel's queue of events overflows, so the correction's own events are lost.
kill -STOP $watcher
python3 -c '
for n in range(int(open("/proc/sys/fs/inotify/max_queued_events").read()) // 2 + 1):
    for name in "ab": open("basin/noise-" + name, "w").close()'
readings 10 600 > $alder
kill -CONT $watcher
wait_for mouth_has 2024-01-02,603

# An earlier start waits for a file that's still open, says so once, and is then taken by itself.
printf 'date,flow\n2023-12-31,7\n' > basin/gauges/alder/2023.csv
exec 3> basin/gauges/birch/2023.part
printf 'date,flow\n2023-12-31,2\n' >&3
mv basin/gauges/birch/2023.part basin/gauges/birch/2023.csv
sed -i 's/start 2024-01-01/start 2023-12-31/' basin/river.txt
wait_for grep -q 'the river stays as it was: .* gauge birch: .* still being written' err
readings 10 700 > $alder
wait_for mouth_has 2024-01-02,703
sleep 1.5
[ "$(grep -c 'the river stays as it was' err)" = 1 ]
[ "$(sed -n 2p basin/stations/mouth.csv)" = 2024-01-01,11 ]
exec 3>&-
wait_for mouth_has 2023-12-31,9

status=0
"$PROGRAM" --once basin 2> second || status=$?
[ $status = 2 ]
grep -q 'another copy' second

kill -TERM $watcher
status=0
wait $watcher || status=$?
[ $status = 143 ]  # This is how the shell reports SIGTERM.

# watch_in FOLDER PATH: starts a watcher on a copy of the basin, which is at up/basin and has a link
# to it. It's stopped if it's still running after twenty seconds.
watch_in() {
  rm -rf up old link
  mkdir up
  cp -r basin up/basin
  ln -s up/basin link
  : > out
  (cd "$1" && exec timeout 20 "$PROGRAM" "$2") > out 2> err &
  watcher=$!
  wait_for grep -q '^No station file changed' out
}

expect_lost() {
  began=$(date +%s)
  status=0
  wait $watcher || status=$?
  [ $status = 3 ] || { echo "$1: expected exit code 3, but got $status"; exit 1; }
  [ $(($(date +%s) - began)) -le 5 ]
  tail -n 1 err | grep -q 'no longer leads to the folder that was being watched$'
}

restore_slowly() { rm -r up/basin/*; sleep 1; rm -r up/basin; cp -r basin up/basin; }

# A watcher whose path no longer leads to its folder says so, and doesn't wait forever.
watch_in . up/basin
restore_slowly
expect_lost 'removed and restored'

watch_in up/basin .
restore_slowly
expect_lost 'removed from under the watcher'

watch_in . link
ln -sfn basin link
expect_lost 'a link pointed at a copy'

watch_in . up/basin
mv up old
cp -r old up
expect_lost 'the folder above replaced'

watch_in . up/basin
mv up/basin old
expect_lost 'moved away'

# A folder that's only emptied and refilled is still watched.
watch_in . link
rm -r up/basin/*
sleep 2
cp -r basin/* up/basin
readings 10 800 > up/$alder
wait_for grep -qsx 2024-01-02,803 up/basin/stations/mouth.csv
kill $watcher
wait $watcher || true
trap - EXIT
