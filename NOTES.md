# Notes

There are no open questions about the spec.

## Rules that must always hold
1. After any corrections, my figures and their marks equal a complete recalculation, to the unit.
2. A correction recomputes only the stations and days that it can reach. It never alters a station that isn't
   downstream of it, or a day before its water could have arrived.
3. A file that's resent with the same values causes no rewriting.
4. No water appears or vanishes in a reservoir. It's stored, let out or drawn by the town, and what the town draws
   never reaches a station below. A reservoir never holds more than it can.
5. A gauge's file that's damaged or cut off in the middle of a line never changes a figure, and nor does a file in
   accepted/ that can't be read.
6. A crash never leaves me half a station file, and the next run finishes the update.
7. I'm told of every correction, even one that arrives with a new start, or whose day was withdrawn in between. Its
   report names every figure that it changes, among those published just before or just after its update, whatever
   other readings come or go with it. A figure that's published at neither time is only "added" later, and so is a
   missing day that has been forgotten.
8. Moving the start earlier never takes a published day away from me, except below a gauge that had no accepted
   readings from the old start on.
9. A flow that's dated before the start never changes a figure or refuses a gauge.
10. A figure that isn't marked would be the same whatever the missing days' flows were.
11. An estimate never stands in for a reading that usable files give.
12. A watcher never goes on running for a folder that its path no longer leads to.

## Other rules

### river.txt
- A station's name has only letters, digits, - and _, or printable characters from outside ASCII. It's in UTF-8, and
  at most 251 bytes long.
- Nothing flows to a gauge, and something must flow to every other station. There may be several mouths.
- A code is in UTF-8, isn't empty, and can't have a space, a comma or a `#`. It's compared letter for letter, apart
  from spaces around the cell, so `ice` isn't `Ice` and `09999` isn't `9999`.
- While a gauge has accepted missing days from the start on, a river.txt that takes its `usual` away is unusable. So
  send the readings first, or move the start past those days.
- A change to `codes` changes what the files say, so a day that it makes missing is an ordinary correction.
- A change to river.txt counts as coming before the update that it arrives with. So the figures below a gauge that's
  added or renamed before its files have come, or that starts afresh with fewer days, go unreported and are only
  "added" later, even if a correction in that update changes them.
- If several gauges hold river.txt back, the message names the first in river.txt.

### A gauge's files
- A flow or a volume is a whole number from 0 to 2^63-1. Fractions are refused, and so are codes such as -999 that
  aren't among the gauge's `codes`.
- Only regular files whose names end in .csv and don't begin with a dot are read. No link inside the folder is
  followed, since the watcher couldn't see a change behind it.
- An empty file is refused as cut short. A line break is LF or CR LF, and not a CR alone.
- Rows and columns may be in any order, and other columns are ignored.
- Days before the start may have gaps or disagree. But a row that isn't valid CSV, or whose date can't be read, is
  damage wherever it is.
- Two rows or files may give the same day only if they agree, so resend a file under its own name. A row with a blank
  flow or a code gives no reading, and yields to a row that gives one.
- With `usual`, a day that has a reading, accepted or withdrawn, only becomes missing if a row gives it as blank. With
  no row it's a gap, since its file may be on its way, and the gauge is refused.
- There's no limit on how many days are estimated.
- Removing a gauge's last days withdraws them. Removing all of its files is refused.
- A folder or CSV file in gauges/ that isn't a gauge of the river is reported as refused. If gauges/ can't be listed,
  the program says so and carries on.

### Withdrawn days
- A withdrawn day is remembered with its last flow, across restarts, crashes and moves of the start, until it comes back
  or the gauge's file in accepted/ is removed. So is the reading of a mistyped year, which makes the real one for that
  day a correction.
- It's added back as it last was, and then compared. A missing day is put back as missing, even without the reading
  that followed it, so that report may end on a missing day, though the station files end at a reading. If `usual` has
  gone, it counts as never having had a flow.
- Where more than 300 days in a row are both withdrawn and missing, they're all forgotten, and readings for them are
  only "added". A run is counted whole, even if the start falls inside it or it was withdrawn in parts. One that's
  forgotten stays in an older file in accepted/ until that gauge's readings next change.

### Moving the start
- A later start sets the accepted days before it aside, and they're compared again if it moves back.
- A start that adds days before a gauge's last accepted one is only taken when that gauge's files can be used from the
  new start, and reach the last of those days, even one that was withdrawn. That's so with `usual` too, where they end
  at their last reading. It also waits for usable files if the days that were set aside would end on a missing one.
  Until then river.txt is unusable, and the message names the gauge and what's wrong with its files.
- Those earlier days, which may be missing ones, go into the station files but aren't reported. A later change to one
  is an ordinary correction, and so is a difference from the last flow of one that was withdrawn. Withdrawn days after
  the gauge's last accepted one count as given again by its files, and are reported as added.
- A correction that comes with a new start is reported with the figures before and after it both worked out from there.
- A gauge with no accepted readings from the old start on doesn't hold an earlier start back, unless days that were
  set aside need its files. The only days that are published below it are the first few, while its reach is still
  empty, and those move with the start. That's rule 8's exception, since keeping them would break rule 1.

### Station files and reports
- A station's figures go as far as the water from all of its sources is known, and no further than the year 9999. So
  a gauge that has never had readings holds back every station below it.
- A town's shortfall isn't made up later. The column `supplied` comes straight after `stored`, even with `supply=0`.
- The other flows that decide a mark range from 0 to 2^63-1, so a reservoir's volume can stay estimated while its
  release is certain. A report goes on to the last station whose marks changed.
- If any gauge has `usual`, the whole river is worked out three times: with the estimates, and with the least and the
  most flow on the missing days. A gauge's files are always read whole, and a station's file is written whole.
- Starting, or saving river.txt, recalculates everything in memory and rewrites any station file that differs. That's
  also when one that was edited or removed by hand is restored.

### Crashes and accepted/
- After a crash, a correction may be logged twice. One that had begun to be published is finished and logged, even if
  its file has changed since.
- An update's corrections take effect before its withdrawals. If a crash falls between them and a gauge's files are
  then refused, it keeps the correction and the days that it was about to lose.
- If accepted/unlogged.json is damaged, the program exits with 2 until it's removed.
- If the file in accepted/ for one of the river's gauges is damaged, or can't be opened because it's a folder or a link,
  it's named and river.txt is unusable. Restoring the file mends that, and so does removing it, which starts that gauge
  afresh. A running watcher notices either within a second or so.
- The watcher reads accepted/ only when it starts or tries river.txt. A correction replaces its gauge's file there
  from what the watcher has in memory, even if that file was damaged or removed meanwhile.

### Watching
- Only one copy can use a folder at a time.
- A gauge is read a quarter of a second after the last change to its files.
- If river.txt becomes unusable, a running watcher says so, keeps the river that it had and goes on applying
  corrections, while every change in that file waits. It takes the file up by itself once the gauge in the way has been
  mended. If that gauge's missing days are the cause, it tries again after each of the gauge's deliveries.
- A signal lets the update that's under way finish, for up to 30 seconds.
- The watcher's path is lost if it can't be followed, if the folder is restored from a copy or moved, even if it's then
  moved back, if a link is pointed elsewhere, or if a folder above it is replaced. It says so and exits within a second
  or so, or once the update under way has ended. A folder that's only emptied and refilled is still watched.
- A relative path begins at the working folder, wherever that's moved to, so give a full one if that may be replaced
  too.
