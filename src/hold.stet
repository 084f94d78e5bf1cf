// Why a gauge keeps river.txt from being taken up, and when a running watcher tries it again.
import time
import ./inputs { Refusal }

pub data Hold { gauge: Text, cause: Cause }

pub type Cause =
  // The start adds days that its accepted ones lack, and its files can't be used to fill them in.
  | lacks_days(start: time.Date, files: Refusal)
  // From this start its accepted days would end on a missing one, and its files can't be used.
  | ends_missing(start: time.Date, files: Refusal)
  // Its files gave the days that an earlier start adds, but a delivery is still under way.
  | unsettled
  // It has an accepted missing day, and river.txt gives nothing to estimate that by.
  | needs_usual(missing: time.Date)
  // Its file in accepted/ is there, but can't be read. The reason names the file.
  | damaged(reason: LogLine)

// What a watcher learns about a gauge. Its files are read from the start that's still in use, so
// they can be taken even while they hold another start back.
pub type News =
  | files_due       // they're about to be read, and may have changed
  | delivered       // they gave some readings
  | withdrew_all    // they gave none
  | accepted_reads  // its file in accepted/ has been restored or removed

// Whether this news of the gauge is a reason to try river.txt again.
pub table may_end(cause: Cause, news: News) -> Bool {
  // The files may now be usable from the new start.
  :lacks_days(..) or :unsettled        | :files_due                  => true
  :ends_missing(..)                    | :files_due                  => true
  // A gauge that has no readings left needs no earlier ones.
  :lacks_days(..) or :unsettled        | :withdrew_all               => true
  // The missing days may have been filled, followed by a reading or withdrawn.
  :ends_missing(..) or :needs_usual(_) | :delivered or :withdrew_all => true
  :damaged(_)                          | :accepted_reads             => true
  _                                    | _                           => false
}

// The gauge's files may be usable once their writer has closed them.
pub fn Hold.awaits_writer(self) -> Bool {
  @cause is :lacks_days(_, :being_written(_)) | :ends_missing(_, :being_written(_))
}

pub Hold is Shown {
  fn text(self) -> LogLine {
    match @cause {
      :lacks_days(start, files) | :ends_missing(start, files) =>
        "river.txt can't start on {start} with the files of gauge {@gauge}: {files}"
      :unsettled => "the files of gauge {@gauge} are still changing"
      :needs_usual(missing) =>
        "river.txt needs usual for gauge {@gauge}, which has no reading for {missing}"
      :damaged(reason) => "the accepted readings of {@gauge} can't be used: {reason}"
    }
  }
}
