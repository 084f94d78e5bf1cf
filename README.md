# Corrections Flow Downstream

`downstream` watches a folder of river gauge files. When one is resent, it finds the days that really
changed, carries them down the river, rewrites the station files that they alter, and says where and
when they mattered. It runs on Linux.

## Try it

    stet release -o out/downstream
    mkdir -p tmp && cp -r example tmp/basin
    out/downstream --once tmp/basin
    out/downstream tmp/basin &
    sed -i 's/03-03,68/03-03,98/' tmp/basin/gauges/alder/2024.csv

The watcher then prints this. Stop it with `kill $!`.

    New readings at alder
      alder: flow changed on 2024-03-03 (1 day, net +30)
      forks: flow changed on 2024-03-05 (1 day, net +30)
      lake: flow changed on 2024-03-13 (1 day, net +30)
      lake: storage differed on 2024-03-06 to 2024-03-12, and rejoined on 2024-03-13
      mouth: flow changed on 2024-03-15 (1 day, net +30)
    Wrote alder, forks, lake, mouth.

`--once` updates the folder and exits. Without it, the program runs until SIGTERM, SIGINT or SIGHUP.
It exits with 1 if `--once` refused a gauge, with 2 if it can't start, and with 3 if an update failed.
After a failure or a crash, run it again.

A watcher also says so and exits with 3 if its path no longer leads to the folder that it's watching, as when that's
restored from a copy, a link is pointed elsewhere or a folder above it is replaced. It notices within a second or so,
or once the update under way has ended. A folder that's only emptied and refilled is still watched. A relative path
begins at the working folder, wherever that's moved to, so give a full one if that may be replaced too.

## A basin's folder

| Path | Written by | Has |
|-|-|-|
| `river.txt` | you | the start date and the stations |
| `gauges/NAME/*.csv` | you or an agency | a gauge's readings, such as a file for each year |
| `stations/NAME.csv` | the program | each day's `flow`, a reservoir's `stored` volume at the day's end, what it `supplied` to a town, and what's `estimated` |
| `corrections.log` | the program | every report, with its time |
| `accepted/` | the program | the readings that the next ones are compared with, missing and withdrawn days, and any reports that aren't logged yet. Leave it alone |

river.txt lists each station before the one that it flows `to`, which is `travel` days away.

    start 2024-03-01

    gauge     alder to=forks travel=2
    gauge     birch to=forks travel=1
    junction  forks to=lake  travel=1
    reservoir lake  to=mouth travel=2 capacity=500 release=100 stored=450
    junction  mouth

A gauge's flow is measured, and a junction adds up what reaches it. A reservoir begins with `stored`,
lets out `release` each day while it has the water, and spills what's over its `capacity`. Reaches
start empty, so the first few days' figures are low: start the river a few days before those that matter.
A `#` begins a comment.

A gauge's files have the columns `date` (YYYY-MM-DD) and `flow`, in whole units of water, and together
they must cover each day from the start to their last, unless the gauge has `usual` (see below). If they're
damaged, contradict each other or are still being written, the program says so, and that gauge keeps its
earlier readings. A flow before the start is ignored, even a code such as -999. NOTES.md has the finer rules.

A gauge's file must end with a line break, or it's refused as damaged, since it may have been cut short.

## A town's supply

    reservoir lake to=mouth travel=2 capacity=500 release=100 stored=450 supply=25

A reservoir may have `supply`, the volume that a town draws each day, from 0 to 2^63-1. The town draws after the
day's inflow has arrived, and before the release and any spill. If there's less than that, it takes it all. Its
water isn't part of the reservoir's `flow`, and never returns to the river.

The reservoir's file then has a column `supplied`, straight after `stored`, even with `supply=0`. Adding, changing
or removing `supply` rewrites the files that differ, and isn't logged. A correction that changes what the town
drew says so:

      lake: supply changed on 2024-03-06 (1 day, net +30)

## Missing days

    gauge alder to=forks travel=2 usual=80 hold=2 codes=-999,Ice

A gauge that has `usual` may lack readings. `usual` is one flow, or twelve with commas between them, January
first. A flow that's exactly one of the `codes` counts as blank. `hold` and `codes` may be left out.

A day with no reading, from the start to the gauge's last reading, is missing. It takes the latest reading
before it, from the start on, if that's at most `hold` days earlier, and otherwise its month's usual flow.
A day that has a reading, accepted or withdrawn, only becomes missing if a row gives it as blank. With no row
it's a gap, since its file may be on its way, and the gauge is refused.

The files of that gauge and of each station below it have a last column, `estimated`, which says `flow`,
`stored`, `both` or nothing. If what a town drew is estimated, it says `supplied`, `flow+supplied`,
`stored+supplied` or `both+supplied`. A figure is marked exactly when some other flows on the missing days, from
0 to 2^63-1, would change it. So a reservoir's volume can stay estimated while its release is certain.

A day that becomes missing or gets its reading is a correction, even if its flow stays the same. A report
goes on to the last station whose marks changed, with lines such as these:

      lake: flow is now estimated on 2024-03-16
      lake: storage is no longer estimated on 2024-03-07 to 2024-03-08
      lake: supply is now estimated on 2024-03-09

Estimates and marks that change with the start, `usual` or `hold` aren't logged. While a gauge has accepted
missing days from the start on, a river.txt that takes its `usual` away is unusable. So send the readings
first, or move the start past those days.

There's no limit on how many days are estimated.

## New days, corrections and withdrawals

An update's reports come in three rounds, each in river.txt's order:

1. **Added.** Every gauge gains all the later days that its files give. A withdrawn day comes back as it last
   was, and any other takes what the files say.
2. **Corrected.** Every gauge's files are compared on the days that they give. Days that they withdraw are
   still in place.
3. **Withdrawn.** Every gauge loses the days that it withdraws.

A gauge has one report for each round that changes it, on top of those before it. The station files get only the
final figures, and each is written at most once.

So a correction's report names every figure that it changes, among those published just before or just after its
update. **A figure that's published at neither time is only "added" later, even if it has changed.** That's so of
one that was withdrawn earlier, or that waits for another gauge's days. A change to river.txt counts as coming
before the update, so it's also so below a new gauge whose files haven't come.

A withdrawn day appears in no figure. But the flow that it last had is remembered, across restarts, crashes and
moves of the start, so coming back with another flow is a correction. A missing day is put back as missing or, if
`usual` has gone, counts as never having had a flow.

**Where more than 300 days in a row are both withdrawn and missing, they're all forgotten,** and count as never having
had a flow. Readings for them are then only "added". Shorter runs, and every withdrawn reading, are remembered.

## Moving the start earlier

A start that's before the first day of a gauge's accepted readings is taken only when that gauge's files
can be used from the new start. Until then river.txt is unusable, and the message names the gauge and
what's wrong with its files. `--once`, or a watcher that's starting, exits with 2 and writes nothing. A
running watcher keeps the river that it had, goes on applying corrections, and takes up the new start by
itself once the files are usable. A gauge that has no accepted readings doesn't hold the start back.

The earlier days, which may be missing ones, go into the station files but aren't reported, and a later
change to one is an ordinary correction. From the first accepted day on, the readings are compared as usual.
A difference is reported and logged, with the figures before and after it both worked out from the new start.

A later start sets the accepted days before it aside, and they're compared again if it moves back. Any days
that it skipped before they had readings are then treated like the earlier days above. So is a withdrawn
day before the last accepted one, except that a difference from its last flow is an ordinary correction.
If the days that were set aside would end a record on a missing day, the start waits for usable files too.

## Damage in accepted/

If the file there for one of the river's gauges is damaged, `--once`, or a watcher that's starting, exits
with 2, names the file and writes nothing. A running watcher that finds it so names the file, keeps the
river that it had and goes on applying corrections. Restoring the file mends it, and so does removing it,
which starts that gauge afresh. The watcher notices either within a second or so.

## Limits

**Some damage can't be seen.** The safe way to deliver any file is to send it under a name such as `2024.csv.part`,
and rename it when it's whole.
- A gauge's file that's cut exactly at the end of a line looks just like a withdrawal of its later days, and is taken
  as one.
- So is another user's upload that stalls at the end of a line, since Linux only tells a file's owner or root that
  it's still open. A running watcher takes it after a minute with no write. `--once` takes it at once, and so does a
  watcher that has seen no write to it since starting.
- river.txt needs no last line break, so one that's cut in its last line may be taken, with `supply=2` for `supply=25`.
- Ditto marks can swallow a row. With `"` as the remark on a file's last two rows, the text is valid CSV, and the last
  day is withdrawn.
- One reading whose year is mistyped far ahead, at a gauge with `usual`, makes every day up to it missing. The report
  shows that, and correcting the row withdraws those days.
- A file in accepted/ that's lost, or is cut or altered so that it still reads, can hide a correction.

**The watcher can be late, or miss a change.**
- A read that fails for a passing reason, such as too many open files, is reported once and isn't tried again. Touch
  the file, or restart the watcher.
- A write through a hard link isn't noticed, even if the link is inside the basin's folder. Nor is a change that
  another machine makes on a network disk. Use `--once` on a timer there.
- After a write that no close follows, it waits for a minute, with no message. `tar xf` of an archive that includes a
  gauge's folder causes that, and so does `touch -m` on the folder. A change to river.txt can wait just as long, if
  every gauge has a file that has been written to and is still open.

**Not every change is reported.**
- A change to river.txt isn't logged, though it can change or remove every figure, as when a gauge is added before its
  files have come. The file of a station that's renamed or taken out is left as it is, and is no longer corrected.
- A figure that a correction changes while it isn't published is only "added" when it appears. That's so of one that
  was withdrawn earlier, or that's waiting for another gauge's days.
- Station files are replaced one at a time, so during an update some are old and some are new.

**The river is a simple one.** It doesn't split, and all of a day's water arrives together, a whole number of days
later. A reservoir's release and supply are fixed, with no seasonal rules or evaporation.

**Everything is kept in memory.** With 501 stations and 100 years of readings, the first run took 2.5 seconds and
740 MB, and a corrected week was in the station files 0.3 seconds after it arrived. With half of the gauges missing
every January, that was 3 seconds, 1.9 GB and 0.3 seconds. Even one gauge with `usual` takes about that much memory.

**Revising every day at every gauge is costly on a long river,** since each gauge gets its own report. With 250 gauges
along one stem and 100 years, it took 80 seconds and 7 GB, and made 1.5 GB of reports. Revising one year at every gauge
took 4 seconds.

## What's proved

These hold for every river and all readings. Each is about one step, such as reading a gauge's text or making
an update. How the steps fit together, within a run and from one run to the next, is only tested, and so is
reading river.txt. Nothing here says that the program won't panic or run out of memory.

**The figures.**
- After any corrections, the figures and their marks equal a complete recalculation.
- A correction alters no figure or mark at a station that isn't downstream of its gauge, or on a day before
  the water of its first changed day could have arrived.
- The same readings alter nothing.
- On each day, what a junction or a reservoir lets out, keeps and supplies equals what it had and received. A
  reservoir is never over its capacity, and meets its release unless it runs dry.
- A town gets its whole supply, or else all that there is, and never more. Its water never reaches a station
  below: up to any day, a reservoir has let out just what it began with and received, less what the town drew and
  what's still stored.
- A station with no `supply` supplies nothing, has no mark for that, and has no `supplied` column. That its
  reports never mention a supply is only tested.
- A report is made from a list of just the figures and marks that changed, on the days that are known both just
  before and just after that gauge's correction. Putting it into words, and how far a report goes, are only tested.
- In an update, every gauge has its later days before any files are compared. Adding days and withdrawing them
  change no other reading, and a correction neither adds a day at any station nor takes one away. So it's worked out on
  every day that the river has just before or just after the update. That the log then names each such figure that
  it changes, even across a crash, is only tested.

**Estimates and marks.**
- A day that has a reading has just that flow. A missing one has the estimate that's described above. That
  only a gauge with `usual` has any is checked on every call.
- A figure that isn't marked would be the same whatever the missing days' flows were. One that's marked would
  be changed by some. A station whose file has no `estimated` column has no marked figure.
- A day that becomes missing or gets its reading always makes a report.

**The work.** A correction recomputes a day only if it's new, if a changed flow arrives on it, or if the
stored volume differed the day before. So a station works out no more days than the changes that arrive
there and the figures that they alter. That counts the days that are calculated, and not the time: a
gauge's files are read whole, a station's file is written whole, and each start recalculates everything.
If any gauge has `usual`, the river is worked out in this way three times: with the estimates, and with the
least and the most flow on the missing days.

**A gauge's files.**
- Their text is refused exactly when it's damaged, lacks its last line break, or from the start on has a gap or
  two flows for one day.
- Otherwise each day gets the flow that the rows give it, whatever their order, files and overlaps, and is missing
  only if none does. A flow before the start is never used, and may be anything that's valid CSV.
- In an update, a gauge that's refused never stops the others from being read. It can still hold back an earlier
  start, as described above.

Finding the files, telling that they're finished, refusing a gauge for no other reason, and using that gauge's own
codes and earlier readings are only tested.

**What's written.** These are about what the program asks the file system to do. They take its answers on
trust, and that nobody else changes the program's own files.
- An update only fails if it can't save, add to or remove one of its own files.
- When an update succeeds, each station that changed has a file with exactly its figures and marks, on the right
  dates. The first update after river.txt is taken up does that for every station. No two stations share a file.
- A station's file isn't written if it already has the right text. If the readings are the same as before,
  nothing is saved or logged, unless a crash or a newly read river.txt has left work to do.
- A correction's report is saved before its readings are accepted, and is kept until it has been handed to
  the log. No station's file or log entry is written until the readings are accepted. Picking the saved
  reports up after a crash, and the text that goes into the log, are only tested.
- The accepted readings and the missing and withdrawn days are read back just as they were saved, and saving
  them keeps the days before the start. If a gauge's file in accepted/ is there but can't be read, the river
  isn't taken up.
- No file is written but the stations', the log and those in accepted/.

**Withdrawn days.**
- A gauge's withdrawn day is saved with its last flow, and is remembered until it comes back, unless it's one of more
  than 300 missing ones in a row. All of those are forgotten as they're withdrawn. That the ones in an existing folder
  have no effect is only tested.
- A day that's remembered only comes back with that flow, whether it's resent or an earlier start brings it back, so any
  other flow is a correction. A missing day comes back as missing, if its gauge still has `usual`.

**An earlier start.**
- Reading the river from its new start writes nothing, and keeps every accepted reading on its date. So a
  correction that comes with the new start still shows as a difference.
- The earlier days are accepted before they're published.
- If the rest of river.txt is the same, no station's figures end sooner than they did, unless those of a gauge
  above it do.

That these add up to losing no day and hiding no correction is only tested.

## What's only tested

- That the whole program does its job. Drawn rivers gain and lose stations, towns and `usual`, move their start and
  get corrections, missing days and withdrawals, with `--once` and with the watcher. Each time, the files, the
  log and `--once`'s exit code are compared with a model that shares no code with the program, and only files
  that differ may be rewritten.
- That the log names every published figure that corrections change. Drawn rivers get them along with new days,
  withdrawals, gauges that start afresh and power cuts, and the log is read back.
- The wording of reports, which is compared with what two complete recalculations show, on drawn rivers.
- Reading river.txt, choosing which gauges to read, and the messages for what's refused.
- That a gauge's file is refused wherever in a line it's cut off.
- What a run and the watcher do about a damaged file in accepted/, with drawn damage.
- That a kill, a power cut or a failing disk leaves each station file whole, and that the next run
  finishes the update and logs the correction. Once any of it has been published, that's so whatever the
  gauges' files say by then. These tests use a few fixed basins.
- The watching, which the scripts in test/ also try with paused uploads, lost events and signals. That includes
  exiting when the path is lost, with drawn changes to the folder, the one above it and a link.

That a river has no loops is checked at run time, as it's read.
