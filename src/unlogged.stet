// The reports of an update that's under way, which are kept on disk until they're in the log.
//
// A correction takes effect when its gauge's file in accepted/ is replaced. Its report is saved
// just before that, with a checksum of the new file. So after a crash, the next run can tell which
// corrections took effect, and logs those. The others haven't been published, and count as unseen.
import json { Json }
import xxh

pub data Unlogged {
  // These have taken effect, in an earlier run or an earlier round of this update.
  owed: List<Text>,
  // These take effect with their gauges' files.
  pending: List<Pending>,
}

pub data Pending { report: Text, gauge: Text, checksum: u64 }

pub Unlogged is Json { is_saved = true }

pub fn checksum(accepted_file: [u8]) -> u64 { xxh.xxh64(accepted_file) }

pub spec fn Unlogged.has(self, report: Text) -> Bool {
  @owed.has(report) or any entry in @pending { entry.report == report }
}
