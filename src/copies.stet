// The files in an open order's delivery/. They should be copies of those in passed/, but people
// can change either folder at any time, so one of them may be all that's left of a photo.
import io
import ./checksums
import ./layout
import ./plan { DeliveredFile, Plan }
import ./shared_folder { WouldBeLost }
import ./survey { Damage }

// Returns all that's in the delivery and that this release couldn't make again.
pub fn irreplaceable(folder: io.Folder, plan: Plan) -> List<WouldBeLost> {
  walk(folder, plan, (names, copied) => {
    wanted = names_of(copied)
    lacking = names_of(copied.filter(file => not has_original(folder, plan, file)))
    names.filter(name => not wanted.has(name) or lacking.has(name))
  })
}

// Removes each file that passed/ still has, and then the delivery's folder if that's all of them.
// Returns all that's left.
pub fn discard(folder: io.Folder, plan: Plan) -> List<WouldBeLost> {
  walk(folder, plan, (_, copied) => {
    for file in copied { discard_if_spare(folder, plan, file) }
    if folder.remove_folder_if_empty(plan.delivery()) { return [] }
    folder.list_names(plan.delivery())
  })
}

// Gives `sift` all the names in the delivery, and the plan's files that have a copy there. Returns
// what it says has to be kept, or else anything that's in the place of the delivery's folder.
fn walk(
  folder: io.Folder,
  plan: Plan,
  sift: fn([Text], [DeliveredFile]) -> List<Text> fails io.Error,
) -> List<WouldBeLost> {
  found = folder.stat(plan.delivery()) else return []
  if found.kind is not :folder { return [WouldBeLost { path: plan.delivery() }] }

  entries = folder.list(plan.delivery())
  regular = Set.of(entries.filter(entry => entry.stat.kind is :file).map(entry => entry.name))
  copied = plan.files().filter(file => regular.has(file.name))
  kept = sift(entries.map(entry => entry.name), copied)
  kept.map(name => WouldBeLost { path: "{plan.delivery()}/{name}" })
}

fn names_of(files: [DeliveredFile]) -> Set<Text> { Set.of(files.map(file => file.name)) }

spec fn has_seen_bytes(path: Str) -> Bool {
  any io.Folder.stat(_, seen) returned some(found) {
    seen == path and found.kind is :file and found.size > 0
  }
}

spec fn has_seen_sum(path: Str, sha256: Text?) -> Bool {
  any checksums.of_file(_, seen) returned found { seen == path and sha256 == found }
}

fn discard_if_spare(folder: io.Folder, plan: Plan, file: DeliveredFile) {
  // A file is only removed from the delivery once passed/ has been found to have it as it passed,
  // and on the disk.
  claim before io.Folder.remove(_, path, _) {
    path == file.copy_path()
      and io.Folder.sync(path: file.original_path()) returned _
      and last checksums.recorded(_, file.image) returned approved
      and match approved {
        none => not plan.needs_checksums and has_seen_bytes(file.original_path())
        some(checksum) if file.name == file.image.photo =>
          has_seen_sum(layout.photo_file(file.image), checksum.sha256)
        some(checksum) => match checksum.second_files {
          none => has_seen_bytes(file.original_path())
          some(passed) => has_seen_sum(file.original_path(), passed.get(file.name))
        }
      }
  }

  // The original may have just been restored, and a power cut could then take both.
  original = file.original_path()
  if folder.stat(original)?.kind != :file { return }
  folder.sync(original)
  folder.sync(layout.image_folder(file.image))

  if has_original(folder, plan, file) { folder.remove(file.copy_path(), durable: false) }
}

// Whether passed/ has the file as it passed.
fn has_original(folder: io.Folder, plan: Plan, file: DeliveredFile) -> Bool {
  approved = checksums.recorded(folder, file.image) catch Damage(_) { return false }
  standard = checksums.standard_for(file, approved, plan.needs_checksums)
  checksums.meets(folder, file.original_path(), standard)
}

// Whether the error shows that someone else has changed the delivery, and not that the disk is at
// fault.
pub fn is_interference(folder: io.Folder, plan: Plan, error: io.Error) -> Bool {
  "{error.path}/".starts_with("{folder.name_of(plan.delivery())}/")
    and error.reason is :missing | :exists | :changed | :link | :is_folder | :not_folder | :not_file
}
