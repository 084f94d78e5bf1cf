# Corrections Flow Downstream

`downstream` watches a folder of river gauge files. When one is resent, it finds the days that really
changed, carries them down the river, rewrites the station files that they alter, and says where and
when they mattered. It runs on Linux.

## Try it

    stet release -o out/downstream
    mkdir -p tmp && cp -r example tmp/basin
    out/downstream --once tmp/basin
    out/downstream tmp/basin &
    sed -i 's/03-03,68/03-03,98/' tmp/basin/gauges/alder/2024.csv

The watcher then prints this. Stop it with `kill $!`.

    New readings at alder
      alder: flow changed on 2024-03-03 (1 day, net +30)
      forks: flow changed on 2024-03-05 (1 day, net +30)
      lake: flow changed on 2024-03-13 (1 day, net +30)
      lake: storage differed on 2024-03-06 to 2024-03-12, and rejoined on 2024-03-13
      mouth: flow changed on 2024-03-15 (1 day, net +30)
    Wrote alder, forks, lake, mouth.

`--once` updates the folder and exits. Without it, the program runs until SIGTERM, SIGINT or SIGHUP.
It exits with 1 if `--once` refused a gauge, with 2 if it can't start, and with 3 if an update failed.
After a failure or a crash, run it again.

## A basin's folder

| Path | Written by | Has |
|-|-|-|
| `river.txt` | you | the start date and the stations |
| `gauges/NAME/*.csv` | you or an agency | a gauge's readings, such as a file for each year |
| `stations/NAME.csv` | the program | each day's `flow`, and a reservoir's `stored` volume at the day's end |
| `corrections.log` | the program | every report, with its time |
| `accepted/` | the program | the readings that the next ones are compared with, withdrawn days, and any reports that aren't logged yet. Leave it alone |

river.txt lists each station before the one that it flows `to`, which is `travel` days away.

    start 2024-03-01

    gauge     alder to=forks travel=2
    gauge     birch to=forks travel=1
    junction  forks to=lake  travel=1
    reservoir lake  to=mouth travel=2 capacity=500 release=100 stored=450
    junction  mouth

A gauge's flow is measured, and a junction adds up what reaches it. A reservoir begins with `stored`,
lets out `release` each day while it has the water, and spills what's over its `capacity`. Reaches
start empty, so the first few days' figures are low: start the river a few days before those that matter.
A `#` begins a comment.

A gauge's files have the columns `date` (YYYY-MM-DD) and `flow`, in whole units of water, and together
they must cover each day from the start to their last. If they're damaged, contradict each other or
are still being written, the program says so, and that gauge keeps its earlier readings. A flow
before the start is ignored, even a code such as -999. NOTES.md has the finer rules.

A gauge's file must end with a line break, or it's refused as damaged, since it may have been cut short.
river.txt needs none. **A file that's cut exactly at the end of a line looks just like a withdrawal of
its later days, and is taken as one.** To rule that out, send it under a name such as `2024.csv.part`,
and rename it when it's whole. Do so too if files are sent as another user. Linux won't say whether those
are still open, so `--once`, or a watcher that's starting, takes an upload that has paused at the end of a
line as a withdrawal.

## Days that are withdrawn and come back

A withdrawal is taken and reported, and its days then appear in no figure. But the flow that each last had
is remembered, across restarts, crashes and moves of the start. When the gauge's files give such days again:

1. They're put back with the flows that they last had, in a report that says "added". It goes as far as the
   last such day that the files give. Any day before that which never had a flow takes the files' flow.
2. Once that's done for every gauge in the update, the files are compared with those readings as usual. Any
   difference, including a new day, gets a second report.

The station files get only the final figures. Like any report, the second names only the figures that are
known at that point. **Those that wait for another gauge's days, which come back in a later update, are then
only "added", even if they've changed.**

## Moving the start earlier

A start that's before the first day of a gauge's accepted readings is taken only when that gauge's files
can be used from the new start. Until then river.txt is unusable, and the message names the gauge and
what's wrong with its files. `--once`, or a watcher that's starting, exits with 2 and writes nothing. A
running watcher keeps the river that it had, goes on applying corrections, and takes up the new start by
itself once the files are usable. A gauge that has no accepted readings doesn't hold the start back.

The earlier days go into the station files, but aren't reported, and a later change to one is an ordinary
correction. From the first accepted day on, the readings are compared as usual. A difference is reported
and logged, with the figures before and after it both worked out from the new start.

A later start sets the accepted days before it aside, and they're compared again if it moves back. Any days
that it skipped before they had readings are then treated like the earlier days above. So is a withdrawn
day before the last accepted one, except that a difference from its last flow is an ordinary correction.

## Damage in accepted/

If the file there for one of the river's gauges is damaged, `--once`, or a watcher that's starting, exits
with 2, names the file and writes nothing. A running watcher that finds it so names the file, keeps the
river that it had and goes on applying corrections. Restoring the file mends it, and so does removing it,
which starts that gauge afresh. The watcher notices either within a second or so.

**A file there that's lost, or altered so that it still reads, can hide a correction.**

## What's proved

These hold for every river and all readings. None of them says that the program won't panic or run out of
memory.

**The figures.**
- After any corrections, the figures equal a complete recalculation.
- A correction alters no station that isn't downstream of its gauge, and no day before the water of
  its first changed day could have arrived.
- The same readings alter nothing.
- On each day, what a junction or a reservoir lets out and keeps equals what it had and received. A
  reservoir is never over its capacity, and meets its release unless it runs dry.
- The list of changes that a report is made from follows the river down from the gauge, and has every
  changed figure and no others. Putting it into words is only tested.

**The work.** A correction recomputes a day only if it's new, if a changed flow arrives on it, or if the
stored volume differed the day before. So a station works out no more days than the changes that arrive
there and the figures that they alter. That counts the days that are calculated, and not the time: a
gauge's files are read whole, a station's file is written whole, and each start recalculates everything.

**A gauge's files.** Their text is refused exactly when it's damaged, lacks its last line break, or from
the start on has a gap or two flows for one day. Otherwise each day gets the flow that the rows give it,
whatever their order, files and overlaps. A flow before the start is never used, and is never damage. A
gauge is only refused if its own files can't be used, and that never stops the others. Finding the files,
and telling that they're finished, is only tested.

**What's written.** These are about what the program asks the file system to do. They take its answers on
trust, and that nobody else changes the program's own files.
- An update only fails if writing one of its files does. When it succeeds, each station whose figures changed
  has a file with just those figures on their dates. After a start, every station has. No two stations
  have the same name.
- A station's file isn't written if it already has the right text. If the readings are the same as before,
  nothing is saved or logged but what a start or a crash left to do.
- A correction's report is saved before its readings are accepted, and is kept until it has been handed to
  the log. No station's file or log entry is written until the readings are accepted. Picking the saved
  reports up after a crash, and the text that goes into the log, are only tested.
- The accepted readings and the withdrawn days are read back just as they were saved, and saving them keeps
  the days before the start. If a gauge's file in accepted/ is there but can't be read, the river isn't
  taken up.
- No file is written but the stations', the log and those in accepted/.

**Withdrawn days.** A delivery remembers the last flow of each day that it withdraws, and forgets none that
it doesn't give again. That's saved along with the readings. A withdrawn day only comes back, by a delivery
or by an earlier start, with the flow that it last had, so any other flow is a correction. How far the first
report goes, and that these add up from one run to the next, is only tested.

**An earlier start.** Taking up a river writes nothing, and keeps every accepted reading on its date, so
a correction that comes with it is still a difference. The earlier days are accepted before they're
published. No station's figures end sooner than they did, unless those of a gauge above it do. Each of
these is proved by itself. That they add up to losing no day and hiding no correction, from one run to
the next, is only tested.

## What's only tested

- That the whole program does its job. Drawn rivers gain and lose stations, move their start and get
  corrections and withdrawals, with `--once` and with the watcher. Each time, the files, the log and
  `--once`'s exit code are compared with a model that shares no logic with the program, and only files that
  differ may be rewritten.
- The wording of reports, which is compared with what two complete recalculations show, on drawn rivers.
- Reading river.txt, choosing which gauges to read, and the messages for what's refused.
- That a gauge's file is refused wherever in a line it's cut off.
- What a run and the watcher do about a damaged file in accepted/, with drawn damage.
- That a kill, a power cut or a failing disk leaves each station file whole, and that the next run
  finishes the update and logs the correction. Once any of it has been published, that's so whatever the
  gauges' files say by then. These tests use two fixed basins.
- The watching, which the scripts in test/ also try with paused uploads, lost events and signals.

That a river has no loops is checked at run time, as it's read.

With 501 stations and 100 years of readings, starting took 5 seconds and 600 MB, and a corrected week
was in the station files 0.35 seconds after it arrived.
