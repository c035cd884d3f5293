// What a release notes of each file that it copies. No lock keeps people from changing files by
// hand, so it only closes the order if it then finds everything as its receipts say.
import file_details
import io
import system { FileTime, Stat }
import ./checksums { Checksum }
import ./plan { DeliveredFile, Originals, Plan }

pub data Receipt {
  file: DeliveredFile,
  original: Stat?,      // the file in passed/, before anything was copied
  approved: Checksum?,  // its image's latest pass, which the copy was held to
  stamp: Stamp?,        // the copy, just before it was read back
}

// This differs once a file has been written or replaced, even if its size and time were put back,
// since nobody can set `changed`. It needn't for a write in the same tick of the disk's clock.
pub data Stamp { inode: Int, size: Int, changed: FileTime }

pub fn stamp_of(folder: io.Folder, path: Str) -> Stamp? {
  found = try file_details.metadata_in(folder, path)
  Stamp { inode: found.inode, size: found.size, changed: found.changed }
}

pub fn are_originals_unchanged(receipts: [Receipt], originals: Originals) -> Bool {
  receipts.all(receipt => originals.get(receipt.file) == receipt.original)
}

// Whether no image has passed again with other bytes. This reads each image's checksum once, and
// doesn't stop at one that differs, so any that's damaged is reported.
pub fn are_passes_unchanged(folder: io.Folder, plan: Plan, receipts: [Receipt]) -> Bool {
  receipts.count(receipt => receipt.file.is_photo() and has_new_pass(folder, plan, receipt)) == 0
}

// Without `--also`, the second files' checksums have no bearing on a release.
fn has_new_pass(folder: io.Folder, plan: Plan, receipt: Receipt) -> Bool {
  latest = checksums.recorded(folder, receipt.file.image)
  if plan.also is none {
    latest?.sha256 != receipt.approved?.sha256
  } else {
    latest != receipt.approved
  }
}

// Whether the delivery holds just these copies, as they were when they were stamped.
pub fn are_copies_unchanged(folder: io.Folder, plan: Plan, receipts: [Receipt]) -> Bool {
  names = folder.list_names(plan.delivery())
  Map.of(names, name => (name, stamp_of(folder, "{plan.delivery()}/{name}")))
    == Map.of(receipts, receipt => (receipt.file.name, receipt.stamp))
}
