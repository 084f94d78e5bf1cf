# Corrections Flow Downstream

Water planners keep daily flow files for a river's tributaries, and agencies often resend a whole year to fix one week.
`downstream` watches a folder of those files. When one is resent, it finds the days that really changed, carries them
down the river and through its reservoirs, rewrites the station files that they alter, and says where and when they
mattered. The figures always equal a complete recalculation, in whole units of water. It runs on Linux.

## Try it

Run these from the project's top. They build the program, calculate a copy of the example river, start the watcher and
correct one day's flow at the gauge alder.

    stet build -o tmp/downstream
    rm -rf tmp/basin && cp -r example tmp/basin
    tmp/downstream --once tmp/basin > /dev/null
    tmp/downstream tmp/basin &
    sleep 1
    sed -i 's/03-03,68/03-03,98/' tmp/basin/gauges/alder/2024.csv
    sleep 1
    kill $!

The watcher finds nothing to do as it starts, and then follows the correction to the river's mouth.

    No station file changed.
    New readings at alder
      alder: flow changed on 2024-03-03 (1 day, net +30)
      forks: flow changed on 2024-03-05 (1 day, net +30)
      lake: flow changed on 2024-03-13 (1 day, net +30)
      lake: storage differed on 2024-03-06 to 2024-03-12, and rejoined on 2024-03-13
      mouth: flow changed on 2024-03-15 (1 day, net +30)
    Wrote alder, forks, lake, mouth.

The new figures are in tmp/basin/stations. To build the program for real use, run `stet release -o out/downstream`.

## Running it

`downstream BASIN` watches the folder BASIN until it gets SIGTERM, SIGINT or SIGHUP. `downstream --once BASIN` brings
the folder up to date and exits. After a failure or a crash, just run it again.

| Exit code | Meaning |
|-|-|
| 1 | `--once` refused a gauge's files, and updated the rest. |
| 2 | It couldn't start, as when river.txt is unusable, and wrote nothing. |
| 3 | An update failed, or the watcher's path no longer leads to the folder that it was watching. |

The folder holds these files.

| Path | Written by | Has |
|-|-|-|
| `river.txt` | you | the start date and the stations |
| `gauges/NAME/*.csv` | you or an agency | a gauge's readings, such as a file for each year |
| `stations/NAME.csv` | the program | the station's figures for each day |
| `corrections.log` | the program | every report, with its time |
| `accepted/` | the program | the readings that the next ones are compared with, and unlogged reports. Leave it alone |

The sections below cover what most users need, and NOTES.md has the finer rules.

### Describing the river

river.txt gives the start date, and lists each station before the one that it flows `to`, which is `travel` days away.
A `#` begins a comment.

    start 2024-03-01

    gauge     alder to=forks travel=2 usual=80 hold=2 codes=-999,Ice
    gauge     birch to=forks travel=1
    junction  forks to=lake  travel=1
    reservoir lake  to=mouth travel=2 capacity=500 release=100 stored=450 supply=25
    junction  mouth

A gauge's flow is measured, and a junction adds up what reaches it. Reaches start empty, so the first few days' figures
are low, and it's best to start the river a few days before those that matter. You can move the start earlier once the
gauges' files cover the new days.

A reservoir begins with the volume `stored`. Each day it takes in its inflow, gives a town its `supply` if it has one,
lets out its `release`, and spills what's over its `capacity`. If there's too little water for the town or the release,
that gets all that's left. The town's water never returns to the river.

A gauge that has `usual` may lack readings, and `hold` and `codes` are optional. A day with no reading, from the start
to the gauge's last reading, is then *missing*. It's estimated as the latest reading before it, from the start on, if
that's at most `hold` days earlier, and otherwise as its month's usual flow. `usual` is one flow, or twelve with commas
between them, January first. A flow that's exactly one of the `codes` counts as blank.

### Sending readings

A gauge's files have the columns `date` (YYYY-MM-DD) and `flow`, and each must end with a line break. Together they must
cover every day from the start to their last, unless the gauge has `usual`. A flow before the start is ignored. If the
files are damaged, contradict each other or are still being written, the program says so, and that gauge keeps its
earlier readings.

### Reading the results

A station's file has each day's `flow`. A reservoir's also has the volume `stored` at the day's end and, if it has a
`supply`, what it `supplied` to the town.

The files at and below a gauge with `usual` have a last column, `estimated`, which marks each figure that some other
flows on the missing days would change. It says `flow`, `stored`, `both` or nothing. If what the town drew is estimated
too, it says `supplied`, `flow+supplied`, `stored+supplied` or `both+supplied`.

An update prints and logs its reports in three rounds, each in river.txt's order. First every gauge's later days are
*added*, then the days that its files give are *corrected*, and last the days that they no longer give are *withdrawn*.
A gauge has one report for each round that changes it, on top of those before it. The station files get only the final
figures, and each is written at most once.

A withdrawn day appears in no figure, but it's remembered, so coming back with another flow is a correction. So is a day
that becomes missing or gets its reading, even if its flow stays the same. Besides the lines in the example above, a
report may have ones like these.

      lake: supply changed on 2024-03-06 (1 day, net +30)
      lake: flow is now estimated on 2024-03-16
      lake: storage is no longer estimated on 2024-03-07 to 2024-03-08
      lake: supply is now estimated on 2024-03-09

## Limits

**Some damage can't be seen.** The safe way to deliver any file is to send it under a name such as `2024.csv.part`,
and rename it when it's whole.
- A gauge's file that's cut exactly at the end of a line looks just like a withdrawal of its later days, and is taken
  as one.
- So is another user's upload that stalls at the end of a line, since Linux only tells a file's owner or root that
  it's still open. A running watcher takes it after a minute with no write. `--once` takes it at once, and so does a
  watcher that has seen no write to it since starting.
- river.txt needs no last line break, so one that's cut in its last line may be taken, with `supply=2` for `supply=25`.
- Ditto marks can swallow a row. With `"` as the remark on a file's last two rows, the text is valid CSV, and the last
  day is withdrawn.
- One reading whose year is mistyped far ahead, at a gauge with `usual`, makes every day up to it missing. The report
  shows that, and correcting the row withdraws those days.
- A file in accepted/ that's lost, or is cut or altered so that it still reads, can hide a correction.

**The watcher can be late, or miss a change.**
- A read that fails for a passing reason, such as too many open files, is reported once and isn't tried again. Touch
  the file, or restart the watcher.
- A write through a hard link isn't noticed, even if the link is inside the basin's folder. Nor is a change that
  another machine makes on a network disk. Use `--once` on a timer there.
- After a write that no close follows, it waits for a minute, with no message. `tar xf` of an archive that includes a
  gauge's folder causes that, and so does `touch -m` on the folder. A change to river.txt can wait just as long, if
  every gauge has a file that has been written to and is still open.

**Not every change is reported.**
- A change to river.txt isn't logged, though it can change or remove every figure, as when a gauge is added before its
  files have come. The file of a station that's renamed or taken out is left as it is, and is no longer corrected.
- A figure that a correction changes while it isn't published is only "added" when it appears. That's so of one that
  was withdrawn earlier, or that's waiting for another gauge's days.
- Station files are replaced one at a time, so during an update some are old and some are new.

**The river is a simple one.** It doesn't split, and all of a day's water arrives together, a whole number of days
later. A reservoir's release and supply are fixed, with no seasonal rules or evaporation.

**Everything is kept in memory.** With 501 stations and 100 years of readings, the first run took 2.5 seconds and
740 MB, and a corrected week was in the station files 0.3 seconds after it arrived. With half of the gauges missing
every January, that was 3 seconds, 1.9 GB and 0.3 seconds. Even one gauge with `usual` takes about that much memory.

**Revising every day at every gauge is costly on a long river,** since each gauge gets its own report. With 250 gauges
along one stem and 100 years, it takes about a minute and a half, and has needed as much as 7 GB of memory and made
1.5 GB of reports. Revising one year at every gauge takes a few seconds.

## What's proved

These hold for every river and all readings. Each is about one step, such as reading a gauge's text or making an
update. None of them says that the program won't panic or run out of memory.

**The figures**
- After any corrections, the figures and their marks equal a complete recalculation.
- A correction alters no figure or mark at a station that isn't downstream of its gauge, or on a day before the water of
  its first changed day could have arrived. The same readings alter nothing.
- On each day, what a junction or a reservoir lets out, keeps and supplies equals what it had and received. A reservoir
  is never over its capacity, and meets its release unless it runs dry.
- A town gets its whole supply, or else all that there is, and its water never reaches a station below. A station with
  no `supply` supplies nothing, and has no mark or column for that.
- A correction recomputes a day only if it's new, if a changed flow arrives on it, or if the stored volume differed the
  day before. This counts the days that are calculated, and not the time that's spent on files.

**Estimates**
- A day that has a reading has just that flow, and a missing one has the estimate that's described above.
- A figure that isn't marked would be the same whatever the missing days' flows were, and one that's marked would be
  changed by some. A station whose file has no `estimated` column has no marked figure.

**Reports**
- A report is made from a list of just the figures and marks that changed, on the days that are known both just before
  and just after that gauge's correction. A day that becomes missing or gets its reading always makes one.
- Every gauge has its later days before any is corrected, and loses none until all are. Adding and withdrawing days
  change no other reading, so a correction is worked out on every day that the river has just before or after the
  update.

**A gauge's files**
- Their text is refused exactly when it's damaged, lacks its last line break, or from the start on has a gap or two
  flows for one day.
- Otherwise each day gets the flow that the rows give it, whatever their order, files and overlaps, and is missing only
  if none does. A flow before the start is never used.
- In an update, a gauge that's refused never stops the others from being read.

**Withdrawn days and an earlier start**
- A withdrawn day is saved with its last flow, and is remembered until it comes back, unless it's one of more than 300
  missing ones in a row. All of those are forgotten as they're withdrawn.
- A day that's remembered only comes back with that flow, so any other flow is a correction. A missing day comes back as
  missing, if its gauge still has `usual`.
- Taking up a new start writes nothing, and keeps every accepted reading on its date. The earlier days are accepted
  before they're published.
- If the rest of river.txt is the same, an earlier start makes no station's figures end sooner, unless those of a gauge
  above it do.

**What's written.** These take the file system's answers on trust, and assume that nobody else changes the program's
own files.
- No file is written but the stations', the log and those in accepted/. An update only fails if it can't save, add to or
  remove one of those.
- When an update succeeds, each station that changed has a file of its own with exactly its figures and marks, on the
  right dates. The first update after river.txt is taken up does that for every station.
- A station's file isn't written if it already has the right text. If the readings are the same as before, nothing is
  saved or logged, unless a crash or a newly read river.txt has left work to do.
- A report is saved before its readings are accepted, and is kept until it has been handed to the log. No station's file
  or log entry is written until the readings are accepted.
- The accepted and withdrawn days are read back just as they were saved, and saving them keeps the days before the
  start. If a gauge's file in accepted/ is there but can't be read, the river isn't taken up.

Two more rules are checked each time the program runs, in place of being proved. A river has no loops, and only a gauge
with `usual` has missing days.

## What's only tested

- **How the steps fit together,** within a run and from one run to the next, is tested on randomly drawn rivers. They
  gain and lose stations, towns and `usual`, move their start, and get corrections, missing days and withdrawals. Each
  time, the files and the log are compared with a separate, slow model, both with `--once` and with the watcher, and
  only files that differ may be rewritten. It's only tested, too, that moving the start loses no day and hides no
  correction, that forgotten days in an older folder have no effect, and that the exit codes are right.
- **The words of the reports and the log** are compared with what two complete recalculations show. That covers how far
  a report goes, that it mentions no supply where there's none, and that the log names every published figure that a
  correction changes, even across a power cut.
- **Reading the inputs** is tested for river.txt, for finding a gauge's files and telling that they're finished, and for
  using that gauge's own codes and earlier readings. So are the messages, that a file is refused wherever in a line it's
  cut off, and that a gauge is refused for no other reason.
- **Crashes** are tested on a few fixed basins. A kill, a power cut or a failing disk leaves each station file whole,
  and the next run picks up the saved reports, finishes the update and logs the correction. What a run or a watcher does
  about a damaged file in accepted/ is tested with drawn damage.
- **The watching** is tested on a simulated machine, and on the real kernel with paused uploads, lost events and
  signals. That includes when river.txt is tried again, and exiting when the path is lost.

## Working on it

`stet prove` proves the claims, and `stet test --scripts` runs all the tests.

| To find | Look in |
|-|-|
| the command and the watcher | src/main.stet, watcher.stet, schedule.stet and hold.stet |
| an update, from loading a river to publishing | src/update.stet and src/update/ |
| the calculation | src/marked_basin.stet, basin.stet, routing.stet and reservoir.stet |
| what's kept in accepted/ | src/history.stet, accepted.stet, withdrawn.stet, kept_days.stet and unlogged.stet |
| the tests of the whole program, with a file for each rule | src/scenes/ |
| the slow model | src/model.tests, model_folder.tests and model_texts.tests |
| the tests on real files, and the largest river | test/ |
