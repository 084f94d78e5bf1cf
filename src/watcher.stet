// The event loop, which keeps a basin up to date as its files change.
import file_details
import file_watch { TreeWatch }
import io
import system
import tasks
import ./hold { Hold, News }
import ./inputs { Refusal }
import ./outputs
import ./schedule { Input, Schedule }
import ./update { Updater }

// How often to look again at a file that's open for writing, or at a damaged one in accepted/.
const retry_interval = 1s

// How often to check that the path still leads to the folder. Linux sends no event when a link or a
// folder on the way changes, nor when a folder that's held open is removed.
const path_interval = 1s

// How long to listen after reading an input, for a sign that it was being changed meanwhile.
const confirming_time = 20ms

// These aren't watched, so that an update doesn't wake the watcher.
const own_files: [Str] = [
  "/{outputs.stations_path}",
  "/{outputs.accepted_path}",
  "/{outputs.log_path}",
]

// The folder that was opened at `path` has been removed or moved, or that now leads elsewhere.
pub data FolderLost { path: Text }

FolderLost is Shown {
  fn text(self) -> LogLine {
    "{@path} no longer leads to the folder that was being watched"
  }
}

type Watcher {
  folder: read io.Folder,
  events: TreeWatch,
  updater: Updater,
  schedule: Schedule = Schedule.new(),
  // The inputs that have been reported as still being written, which isn't repeated at each retry.
  waiting: Set<Input> = Set(),
  // Why a gauge held river.txt back when it was last tried, if one did.
  hold: Hold? = none,
}

// Runs until the task is canceled or `path` no longer leads to `folder`, and finishes any update
// that has begun.
pub fn run(path: Path, folder: io.Folder) {
  // The watch begins before the first read, so that no change can fall between the two.
  events = file_watch.watch_tree(path, own_files)
  updater = Updater.load(folder, inputs.read_river(folder))
  var watcher = Watcher { folder, events, updater }
  watcher.schedule.add(:all_gauges, Clock.monotonic())

  while not tasks.is_canceled() {
    tasks.uncanceled(forever, () => {
      if not leads_to(path, folder) { fail FolderLost { path: folder.name } }
      watcher.catch_up()
    })

    pause = min(watcher.schedule.time_to_next(Clock.monotonic()), path_interval)
    _ = tasks.limit_waits(pause, () => watcher.listen())
  }
}

// A path such as "." still finds a folder that has been removed, which then has no links.
fn leads_to(path: Path, folder: io.Folder) -> Bool {
  found = (io.stat(path) catch _ { none }) else return false
  own = file_details.metadata_of(folder)
  found.device == own.device and found.inode == own.inode and own.links > 0
}

// Waits for file events and notes them. Returns false if the wait ended without any.
fn Watcher.listen(edit self) -> Bool {
  changes = @events.next() else return false
  for change in changes {
    if change.kind is :watch_ended { fail FolderLost { path: @folder.name } }
    @schedule.note(system.decode_file_name(change.name), change.kind, Clock.monotonic())
  }

  true
}

// Afterward, an input that changed while it was being read is back on the schedule.
fn Watcher.confirm(edit self) {
  tasks.limit_waits(confirming_time, () => {
    while @listen() {}
  })
}

fn Watcher.catch_up(edit self) {
  var gauges = @take_due_gauges()
  now = Clock.monotonic()
  for name in gauges { @note_news(name, :files_due, now) }
  if @schedule.take_due(:accepted_file, now) { @check_damaged(now) }

  // The river goes first, so that corrections that come with it are worked out on it.
  if @schedule.take_due(:river, now) and @reload_river() {
    @schedule.add(:all_gauges, now)
    gauges.add_all(@take_due_gauges())
  }

  if not gauges.is_empty() { @update_gauges(gauges) }
}

fn Watcher.take_due_gauges(edit self) -> Set<Text> {
  now = Clock.monotonic()
  if @schedule.take_due(:all_gauges, now) {
    for name in @updater.all_gauges(@folder) { @schedule.add(:gauge(name), now) }
  }

  @schedule.take_due_gauges(now)
}

// Has river.txt tried again, if this may end the gauge's hold on it.
fn Watcher.note_news(edit self, gauge: Str, news: News, now: MonotonicTime) {
  if @hold is some(held) and held.gauge == gauge and hold.may_end(held.cause, news) {
    @schedule.add(:river, now)
  }
}

// This reads just the one file, since trying the whole river again could take seconds.
fn Watcher.check_damaged(edit self, now: MonotonicTime) {
  some(Hold { gauge, cause: :damaged(_) }) = @hold else return
  _ = outputs.read_accepted(@folder, gauge) catch _ {
    @schedule.add(:accepted_file, now + retry_interval)
    return
  }

  @note_news(gauge, :accepted_reads, now)
}

// Returns false if the river stays as it was.
fn Watcher.reload_river(edit self) -> Bool {
  @hold = none
  valley = inputs.read_river(@folder) catch reason {
    @handle_refusal(:river, reason, "the river stays as it was: {reason}")
    return false
  }

  updater = Updater.load(@folder, valley) catch Hold(held) {
    @hold_back(held)
    return false
  }

  @waiting.swap_remove(:river)
  @confirm()
  now = Clock.monotonic()
  extended = updater.extended_gauges()
  if extended.first_where(name => @schedule.is_settling(:gauge(name), now)) is some(gauge) {
    // As with any delivery that's under way, the wait isn't reported.
    @hold = Hold { gauge, cause: :unsettled }
    return false
  }

  if @schedule.has(:river) { return false }
  @updater = updater
  true
}

// No event is sure to come when a writer finishes or a file in accepted/ is mended, so those are
// looked at again.
fn Watcher.hold_back(edit self, take held: Hold) {
  later = Clock.monotonic() + retry_interval
  if held.awaits_writer() { @schedule.add(:gauge(held.gauge), later) }
  if held.cause is :damaged(_) { @schedule.add(:accepted_file, later) }
  @log_refusal(:river, "the river stays as it was: {held}", held.awaits_writer())
  @hold = held
}

fn Watcher.update_gauges(edit self, take names: Set<Text>) {
  (deliveries, refused) = @updater.read_gauges(@folder, names)
  for delivery in deliveries {
    @waiting.swap_remove(:gauge(delivery.name))
    news: News = if delivery.readings.is_empty() { :withdrew_all } else { :delivered }
    @note_news(delivery.name, news, Clock.monotonic())
  }

  for gauge in refused { @handle_refusal(:gauge(gauge.name), gauge.reason, "{gauge}") }

  @confirm()
  @updater.apply(@folder, deliveries.filter(delivery => not @schedule.has(:gauge(delivery.name))))
}

// An input that's still being written is looked at again.
fn Watcher.handle_refusal(edit self, input: Input, reason: Refusal, message: LogLine) {
  awaits_writer = reason is :being_written(_)
  if awaits_writer { @schedule.add(input, Clock.monotonic() + retry_interval) }
  @log_refusal(input, message, awaits_writer)
}

// A wait for a writer is only logged as it begins.
fn Watcher.log_refusal(edit self, input: Input, message: LogLine, awaits_writer: Bool) {
  if not awaits_writer {
    @waiting.swap_remove(input)
    Log.line(message)
  } else if @waiting.add(input) {
    Log.line(message)
  }
}
