# Reviews

## 2027-01-09, at 6600014

I found one bug, in the reports. I found no wrong figure, lost data or panic.

Each case below begins with a copy of example/ on which `--once` has run. "The correction" changes alder's
2024-03-03 from 68 to 98, as in README.md.

### Bug: a correction that comes with a new or renamed gauge is reported as not reaching the stations that it changes

**Input.** Rename birch to beech, in river.txt and in gauges/. Make the correction, and run `--once`.

**The right answer.** The report in README.md's "Try it", which names forks on 03-05, the lake's flow on 03-13 and
its storage on 03-06 to 03-12, and the mouth on 03-15. Those days are published both before and after the run, none
was ever withdrawn, and only the correction changes them. Rule 7 says "I'm told of every correction, with each
station and day that it changed". README.md's exception is for days that come back in a later update, and this is
one update.

**What the program did.** It rewrote those figures correctly (the mouth's 286 became 316), exited with 0, and logged:

    New readings at alder
      alder: flow changed on 2024-03-03 (1 day, net +30)
      forks: no change on the days that are known
      lake and below: not reached
    New readings at beech
      beech: added 2024-03-01 to 2024-03-14
      forks: added 2024-03-02 to 2024-03-15
      lake: added 2024-03-03 to 2024-03-16
      mouth: added 2024-03-05 to 2024-03-18

A watcher does the same, whether it's running or starting. `--once` also does it if, in place of the renaming:
- `gauge cedar to=forks travel=1` is added after birch, with a file that gives 0 on each day. With that line before
  alder's, the report is right.
- accepted/birch.csv is removed. That's README.md's cure for damage, and corrections pile up while the damage lasts.

### For the owner to decide

README.md or NOTES.md allows each of these, but they could hurt a user. I saw each one.

1. **A figure that changes while its day is withdrawn is only "added".** So rule 7 promises more than is done.
   - Send the corrected file cut after 03-07, and then whole. The lake's 03-13 was 286 and comes back as 316, and no
     report says so. README.md only warns of this where a second gauge is involved.
   - Withdraw birch from 03-03, make the correction, and restore birch. The log says "lake and below: not reached".
   - Withdraw both, and give a watcher alder's corrected file and then birch's. With two `cp` commands in a row,
     the change at the lake was named in none of 5 tries. With one `cp` of both, it was named in 10 of 10.
2. **A mistyped year spoils the log long after it's mended.** Give alder `usual=80`, add a row for 2042-03-20, and
   remove it. Each new day's reading is then logged as an estimate and a correction to it, such as "flow changed on
   2024-03-15 (1 day, net -75)", though that estimate had been withdrawn. That would go on until 2042.
3. **A change to river.txt isn't logged, however much it changes.** Adding a gauge before its files have come left
   forks.csv with only its header. A river.txt that's cut in its last line, to `supply=2` for `supply=25`, is taken.
   A renamed station's old file stays in stations/ with uncorrected figures.
4. **A file in accepted/ that's cut at the end of a line hides a correction.** The day is only "added".
5. **Ditto marks can swallow a row.** With `"` as the remark on a file's last two rows, the text is valid CSV, and
   the last day is withdrawn.
6. **A write through a hard link isn't noticed even if the link is inside the folder,** such as beside river.txt.
   NOTES.md only warns of one from outside.
7. **A watcher can take a minute over a change to river.txt, and say nothing meanwhile.** That's when every gauge has
   a file that's been written to and is still open. I saw it by adding `supply` to a river with one gauge.
8. **Revising every day at every gauge is costly on a long river,** since each gauge gets its own report. With 250
   gauges along one stem and 100 years, it took 80 seconds and 7 GB, and made 1.5 GB of reports. The first run took
   4 seconds, and so did revising one year at every gauge.

### What I tried

- 50,000 runs of `--once` on 2,000 drawn rivers, against a model of my own. They had towns, missing days, flows up to
  2^63-1, withdrawals, and changes to the start, `usual` and `supply`, but kept their stations. Every figure and mark
  matched, no file was rewritten needlessly, and each change from one run to the next on the same river was named.
- Good and bad forms of `supply`, the largest `travel` and `hold`, the years 0 and 9999, and a 251-byte name.
- Gauge files with stray quotes, lone CRs, UTF-16, NULs, two headers and odd names. Links, pipes and folders in place
  of files, and a station's file fed back to its gauge.
- About 490 kills during an update, writes that fail, and a log that's cut short. The next run always finished the job.
- The watcher, with folders swapped, removed and nested, a linked basin, a flood of events, and changes and a signal
  during a long start.

I didn't try a second user's uploads, a network disk or a power cut.
