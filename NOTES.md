# Notes

## Open questions about the spec
- **Does rule 7 cover a figure that a change to river.txt takes away in the same update?** If a gauge is added or
  renamed before its files have come, the figures below it go, and there are no readings to follow a correction
  through them with. So the change to river.txt counts as coming first, and they're only "added" later. The same
  goes for a gauge that starts afresh with fewer days.

These two are settled:
- **How is an estimated `supplied` marked?** The ticket gives no word for it, but rule 12 needs one, since it
  can rest on a missing day even where `flow` and `stored` are certain. So `estimated` then says `supplied`,
  after any other word, as in `both+supplied`. A report says "supply is now estimated on", or "no longer".
- **How is a correction to `supplied` reported?** The ticket gives no line for it, but rule 7 needs one, since
  it may be all that changes at a dry reservoir. So a report says "supply changed on", with the days and the
  net, as it does for a flow.

## Rules that must always hold
1. After any corrections, my figures and their marks equal a complete recalculation, to the unit.
2. A correction never alters a station that isn't downstream of it, or a day before its water could
   have arrived.
3. A file that's resent with the same values causes no rewriting.
4. No water appears or vanishes in a reservoir: it's stored, let out or drawn by the town. A reservoir never
   holds more than it can.
5. A file that's refused as damaged, or cut off in the middle of a line, never changes a figure. One
   that's cut exactly at the end of a line can't be told from a withdrawal, and counts as one.
6. A crash never leaves me half a station file, and the next run finishes the update.
7. I'm told of every correction, with each station and day that it changed, even one that arrives with
   a new start, or whose day was withdrawn in between. Its report names every figure that it changes, among
   those published just before or just after its update, whatever other readings come or go with it. One that's
   published at neither time is only "added" later, and so is a missing day that has been forgotten.
8. Moving the start earlier never takes a published day away from me, except below a gauge that had no
   accepted readings from the old start on.
9. A correction recomputes only the stations and days that it can reach.
10. A flow that's dated before the start never changes a figure or refuses a gauge.
11. A file in accepted/ that can't be read never changes a figure.
12. A figure that isn't marked would be the same whatever the missing days' flows were.
13. An estimate never stands in for a reading that usable files give.
14. Water that a town draws never reaches a station below.
15. A river with no `supply` has no trace of it in its files or reports.
16. A watcher never goes on running for a folder that its path no longer leads to.

## Other rules

### Readings
- A flow or a volume is a whole number from 0 to 2^63-1. Fractions are refused, and so are codes such as -999
  that aren't among the gauge's `codes`.
- An empty gauge file is refused as cut short. A line break is LF or CR LF, and not a CR alone.
- Rows and columns may be in any order, and other columns are ignored. Days before the start aren't
  used, so they may have gaps, disagree or have anything for a flow. But a row that isn't valid CSV, or
  whose date can't be read, is damage wherever it is.
- A gauge whose record has a gap is refused until the gap is filled. Without `usual`, any day before the last
  reading that has none is a gap. With it, only one that has no row and has an accepted or withdrawn reading is.
- A row with a blank flow or one of the gauge's `codes` gives no reading, and yields to a row that gives one.
- A code is compared letter for letter, apart from spaces around the cell, so `ice` isn't `Ice` and `09999`
  isn't `9999`. It's in UTF-8, isn't empty, and can't have a space, a comma or a `#`.
- A change to `codes` changes what the files say, so a day that it makes missing is an ordinary correction.
- Two rows or files may give the same day only if they agree, so resend a file under its own name.
- Removing a gauge's last days withdraws them. Removing all of its files is refused.
- A withdrawn day that isn't forgotten is remembered until it comes back, or the gauge's file in accepted/ is
  removed. So is the reading of a mistyped year, which makes the real one for that day a correction.
- A run of withdrawn missing days is counted whole, even if the start falls inside it or it was withdrawn in parts.
  One that's forgotten stays in an older file in accepted/ until that gauge's readings next change.
- Only regular files whose names end in .csv and don't begin with a dot are read. No link inside the
  folder is followed, since the watcher couldn't see a change behind it.
- To be used from an earlier start, a gauge's files must reach the last day that its accepted readings
  skip, even one that was withdrawn. That's so with `usual` too, where they end at their last reading.
- An earlier start brings back the withdrawn days before the gauge's last accepted day, unreported. Any after
  it count as given again by the files, and are reported as added. A difference is a correction either way.
- Withdrawn missing days that files give again are put back as missing, even without the reading that followed
  them. Only that report ends on a missing day, and the station files end at a reading.
- If an earlier start would end a record on accepted missing days, it waits until that gauge's files can be
  used. The days are then compared with those as usual.
- A gauge with no accepted readings from the old start on doesn't hold an earlier start back, unless days that
  were set aside need its files. The only days that are published below it are the first few, while its reach
  is still empty, and those move with the start. That's rule 8's exception, since keeping them would break
  rule 1.
- A folder or CSV file in gauges/ that isn't a gauge of the river is reported as refused. If gauges/ can't
  be listed, the program says so and carries on.

### Figures and reports
- A station's figures go as far as the water from all of its sources is known, and no further than
  the year 9999. So a gauge that has never had readings holds back every station below it.
- A station's name has only letters, digits, - and _, or printable characters from outside ASCII.
  It's in UTF-8, and at most 251 bytes long.
- Nothing flows to a gauge, and something must flow to every other station. There may be several mouths.
- A river doesn't split. Each station flows to at most one other, and all of a day's water arrives together,
  a whole number of days later.
- A reservoir's release and supply are fixed. There are no seasonal rules or evaporation.
- A town draws after the day's inflow has arrived, and before the release and any spill. If there's less than
  its `supply`, it takes all that there is, and the shortfall isn't made up later.
- A change to river.txt isn't logged, though it can change or remove every figure, as when a gauge is added
  before its files have come.
- Starting, or saving river.txt, recalculates everything in memory and rewrites any station file that
  differs. That's also when one that was edited or removed by hand is restored.
- The file of a station that's taken out of river.txt is left as it is.
- Station files are replaced one at a time, so during an update some are old and some are new.
- After a crash, a correction may be logged twice. One that had begun to be published is finished and
  logged, even if its file has changed since. If accepted/unlogged.json is damaged, the program exits
  with 2 until it's removed.
- An update's corrections take effect before its withdrawals. If a crash falls between them and a gauge's files are
  then refused, it keeps the correction and the days that it was about to lose.
- A gauge's file in accepted/ also counts as damaged if it can't be opened, as when it's a folder or a link.
  If several gauges hold the river back, for that, for an earlier start or for a lack of `usual`, the message
  names the first in river.txt.

### Watching
- Only one copy can use a folder at a time.
- A gauge is read a quarter of a second after the last change to its files, or a minute after a write
  that no close follows, such as `touch -m` on its folder.
- A file that's open for writing isn't used. Linux says that only of the user's own files (or to
  root), so another user's counts as finished when it's closed, when it hasn't been written to for a
  minute, or if no write has been seen since the program started. Renaming a finished file into place
  is always safe.
- If river.txt becomes unusable, the watcher says so and keeps the river that it had. While an
  earlier start is held back, so is any other change to river.txt.
- If a gauge's missing days hold river.txt back, as when it has lost `usual`, the watcher tries river.txt again
  after each of that gauge's deliveries.
- The watcher reads accepted/ only when it starts or tries river.txt. A correction replaces its gauge's file
  there from what the watcher has in memory, even if that file was damaged or removed meanwhile.
- A signal lets the update that's under way finish, for up to 30 seconds.
- The watcher exits with 3 if it can't write, if its path can't be followed, or if its folder is moved, even if
  it's then moved back.
- Changes made by another machine on a network disk, or through a hard link from outside the folder,
  aren't noticed. Use `--once` on a timer there.
