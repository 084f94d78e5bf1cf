# Reviews

## 2027-01-09, at 6600014

I found one bug, in the reports. I found no wrong figure, lost data or panic.

Each case below begins with a copy of example/ on which `--once` has run. "The correction" changes alder's
2024-03-03 from 68 to 98, as in README.md.

### Bug: a correction that comes with a new or renamed gauge is reported as not reaching the stations that it changes

**Input.** Rename birch to beech, in river.txt and in gauges/. Make the correction, and run `--once`.

**The right answer.** The report in README.md's "Try it", which names forks on 03-05, the lake's flow on 03-13 and
its storage on 03-06 to 03-12, and the mouth on 03-15. Those days are published both before and after the run, none
was ever withdrawn, and only the correction changes them. Rule 7 says "I'm told of every correction, with each
station and day that it changed". README.md's exception is for days that come back in a later update, and this is
one update.

**What the program did.** It rewrote those figures correctly (the mouth's 286 became 316), exited with 0, and logged:

    New readings at alder
      alder: flow changed on 2024-03-03 (1 day, net +30)
      forks: no change on the days that are known
      lake and below: not reached
    New readings at beech
      beech: added 2024-03-01 to 2024-03-14
      forks: added 2024-03-02 to 2024-03-15
      lake: added 2024-03-03 to 2024-03-16
      mouth: added 2024-03-05 to 2024-03-18

A watcher does the same, whether it's running or starting. `--once` also does it if, in place of the renaming:
- `gauge cedar to=forks travel=1` is added after birch, with a file that gives 0 on each day. With that line before
  alder's, the report is right.
- accepted/birch.csv is removed. That's README.md's cure for damage, and corrections pile up while the damage lasts.

### For the owner to decide

README.md or NOTES.md allows each of these, but they could hurt a user. I saw each one.

1. **A figure that changes while its day is withdrawn is only "added".** So rule 7 promises more than is done.
   - Send the corrected file cut after 03-07, and then whole. The lake's 03-13 was 286 and comes back as 316, and no
     report says so. README.md only warns of this where a second gauge is involved.
   - Withdraw birch from 03-03, make the correction, and restore birch. The log says "lake and below: not reached".
   - Withdraw both, and give a watcher alder's corrected file and then birch's. With two `cp` commands in a row,
     the change at the lake was named in none of 5 tries. With one `cp` of both, it was named in 10 of 10.
2. **A mistyped year spoils the log long after it's mended.** Give alder `usual=80`, add a row for 2042-03-20, and
   remove it. Each new day's reading is then logged as an estimate and a correction to it, such as "flow changed on
   2024-03-15 (1 day, net -75)", though that estimate had been withdrawn. That would go on until 2042.
3. **A change to river.txt isn't logged, however much it changes.** Adding a gauge before its files have come left
   forks.csv with only its header. A river.txt that's cut in its last line, to `supply=2` for `supply=25`, is taken.
   A renamed station's old file stays in stations/ with uncorrected figures.
4. **A file in accepted/ that's cut at the end of a line hides a correction.** The day is only "added".
5. **Ditto marks can swallow a row.** With `"` as the remark on a file's last two rows, the text is valid CSV, and
   the last day is withdrawn.
6. **A write through a hard link isn't noticed even if the link is inside the folder,** such as beside river.txt.
   NOTES.md only warns of one from outside.
7. **A watcher can take a minute over a change to river.txt, and say nothing meanwhile.** That's when every gauge has
   a file that's been written to and is still open. I saw it by adding `supply` to a river with one gauge.
8. **Revising every day at every gauge is costly on a long river,** since each gauge gets its own report. With 250
   gauges along one stem and 100 years, it took 80 seconds and 7 GB, and made 1.5 GB of reports. The first run took
   4 seconds, and so did revising one year at every gauge.

### What I tried

- 50,000 runs of `--once` on 2,000 drawn rivers, against a model of my own. They had towns, missing days, flows up to
  2^63-1, withdrawals, and changes to the start, `usual` and `supply`, but kept their stations. Every figure and mark
  matched, no file was rewritten needlessly, and each change from one run to the next on the same river was named.
- Good and bad forms of `supply`, the largest `travel` and `hold`, the years 0 and 9999, and a 251-byte name.
- Gauge files with stray quotes, lone CRs, UTF-16, NULs, two headers and odd names. Links, pipes and folders in place
  of files, and a station's file fed back to its gauge.
- About 490 kills during an update, writes that fail, and a log that's cut short. The next run always finished the job.
- The watcher, with folders swapped, removed and nested, a linked basin, a flood of events, and changes and a signal
  during a long start.

I didn't try a second user's uploads, a network disk or a power cut.

## 2027-01-09, a second review, at de28ec8

The code is the same as in the review above, so its bug is still open. I found one more, in the watcher. I found no
wrong calculation, lost data or panic.

Unless it says otherwise, each case begins with a copy of example/, named basin, on which `--once` has run. "The
correction" is the same as above.

### Bug: a watcher whose folder is removed can keep running, and then ignores every correction

**Input.** With a watcher running on basin, restore the folder from a copy:

    cp -r basin keep
    rm -r basin/*; sleep 1; rm -r basin
    cp -r keep basin
    sed -i 's/03-03,68/03-03,98/' basin/gauges/alder/2024.csv

On a large basin, a plain `rm -r basin` is often enough, in place of the second line. I used gauges that flow to one
junction, each with a file for each of 100 years.

**The right answer.** The watcher exits with 3 when the folder goes. NOTES.md says "The watcher exits with 3 if it
can't write, or if its folder is moved or removed". That exit is how the user, or a service manager, learns that it
has to be started again.

**What the program did.** It said that it couldn't read river.txt or the gauges, and kept running. It printed nothing
when the folder was removed, put back or corrected. Over a minute later it was still running, the mouth's 03-15 was
still 286 and not 316, and the correction wasn't logged. A run of `--once` on the new folder made the correction.

| How the folder was removed | Times that the watcher kept running |
|-|-|
| emptied, and removed 0.3 or 1 second later | 8 of 8 |
| emptied, and removed within 0.1 seconds | 0 of 8 |
| one `rm -r`, with 50, 200 or 250 gauges, which took 0.3 to 10 seconds | 10 of 18 |
| one `rm -r`, with 2 gauges and a year or 20 gauges and 30 years, which took under 0.1 seconds | 0 of 12 |

Moving everything out with `mv`, and running `rmdir` a second later, also left it running.

### For the owner to decide

Nothing plainly rules these out, but they could hurt a user. I saw each one.

1. **A watcher stays with the old folder if its path comes to lead to another.** Start it on a link to basin, and
   point the link at a copy. Or rename the folder above basin, and put a copy in its place. The correction, made at
   the path that the watcher was given, is then ignored, with no message and no exit.
2. **A correction that comes with new days can be reported as still held in the lake, after it has spilled.** That's
   the usual way for this year's file to be resent. Begin with both gauges' files cut after 03-07, and then send them
   whole, with the correction. The log says "storage differed on 2024-03-06 to 2024-03-09, and hasn't rejoined (+30)"
   and "mouth and below: not reached". But the same run publishes a full lake on 03-13, and a flow of 316 that would
   have been 286. Those days are only "added", so no report says where the 30 went.
3. **The watcher doesn't try again after a read that fails for a passing reason.** I lowered its limit on open files
   for a second, and made the correction meanwhile. It said once that alder wasn't updated, and a minute later the
   figures were still the old ones.
4. **A correction that's unpacked by `tar xf` waits a minute, with no message,** if the archive includes the gauge's
   folder. NOTES.md allows the wait, but only names `touch -m`. `unzip` and `cp -a` don't cause it.
5. **An upload by another user that stalls for a minute at the end of a line is published as a withdrawal, even by a
   running watcher.** NOTES.md allows it, but README.md only warns of `--once` and a watcher that's starting. I
   imitated another user's file by making the program's `fcntl` calls fail.

### What I tried

- 450 watchers, with bursts of changes to the gauges' files and to river.txt, timed around the quarter second. Gauges
  came and went, and the start, `usual`, `hold`, `travel` and `supply` changed. At about 3,700 pauses, `--once` on a
  copy had nothing left to do. Where no gauge was refused, the files also equaled those made without accepted/.
  One watcher exited with 2 as it started, and I lost its message. That didn't recur in 33 full runs and 80 more starts
  of the same case. My script may have had river.txt open for writing, which does give that exit.
- Deliveries by tar, unzip, `cp -a`, vim and git. Another program's lease on river.txt, a gauge's file or a station's
  file, and a writer that opened a file over and over during 2,000 runs.
- Replacing 20,000 files with the same values in three ways, also while the watcher was busy. Nothing was withdrawn
  or rewritten.
- A station file's owner and mode, which are kept. A gauge named `stations`, folders whose names aren't UTF-8, a tree
  300 deep, and a link in place of the log.
- A gauge with 36,500 daily files (half a second), 2,000 gauges along one stem with 10 years (10 seconds), and a year
  mistyped as 9024 (under a second).

I didn't try a real second user, a network disk or a power cut.
