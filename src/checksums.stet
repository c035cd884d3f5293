// What each photo and its second files held when they were last passed. That's kept in the order's
// folder and not in the image's, where it could clash with a photo's name, or be replaced along
// with the photo.
import codec
import io
import json { Json }
import sha256 { Sha256 }
import ./layout
import ./line { Image }
import ./plan { DeliveredFile }
import ./second_files
import ./survey

// `sha256` is the photo's. A pass from before second files were delivered has none for those, which
// differs from one that found no such file.
pub data Checksum { sha256: Text, second_files: Map<Text, Text>? = none }

pub Checksum is Json {
  is_saved = true
  omits_defaults = true
}

// Nobody knows yet which second file the customer will want, so this covers them all. One that
// is private, or is being saved, is left out, since that mustn't keep the photo from passing.
pub fn of_image(folder: io.Folder, image: Image) -> Checksum {
  // A new pass is never taken for an older one, whose second files are let off the comparison.
  claim if succeeds { result.second_files is not none }

  var by_name = Map<Text, Text>()
  for name in folder.list_names(layout.image_folder(image)) {
    if not second_files.could_go_with(image.photo, name) { continue }

    path = layout.image_file(image, name)
    {
      if folder.stat(path)?.kind == :file { by_name[name] = of_file(folder, path) }
    } catch io.Error { reason: :denied | :changed | :busy | :missing, .. } {}
  }

  Checksum { sha256: of_file(folder, layout.photo_file(image)), second_files: by_name }
}

pub fn of_file(folder: io.Folder, path: Str) -> Text {
  file = folder.open(path)
  var hash = Sha256.new()
  file.fail_if_changed(() => file.read_with(chunk => hash.add(chunk)))
  codec.hex(hash.digest())
}

// Returns none if the image has never passed, or did so before checksums were kept.
pub fn recorded(folder: io.Folder, image: Image) -> Checksum? {
  claim if succeeds and result is none {
    io.Folder.exists(path: layout.checksum_file(image)) returned false
  }

  path = layout.checksum_file(image)
  if folder.exists(path) { survey.read_json<Checksum>(folder, path) } else { none }
}

// What a file has to hold to be as it passed.
pub type Standard =
  | sha256(Text)
  | let_off  // It passed before its checksum was kept, so any file that isn't empty will do.
  | never_passed

// `approved` is the checksum of the file's image, and `is_needed` is whether it has to have one.
pub fn standard_for(file: DeliveredFile, approved: Checksum?, is_needed: Bool) -> Standard {
  checksum = approved else return if is_needed { :never_passed } else { :let_off }
  if file.is_photo() { return :sha256(checksum.sha256) }

  passed = checksum.second_files else return :let_off
  :sha256(passed.get(file.name) else return :never_passed)
}

// Whether the regular file at `path`, which has this size, is as it passed. Fails if that takes
// reading it, and it can't be read.
pub fn Standard.accepts(self, folder: io.Folder, path: Str, size: Int) -> Bool {
  match self {
    :sha256(passed) => of_file(folder, path) == passed
    :let_off => size > 0
    :never_passed => false
  }
}

// Whether there's a regular file at `path` that the standard accepts. One that's private, or that
// changes or moves while it's read, doesn't count.
pub fn meets(folder: io.Folder, path: Str, standard: Standard) -> Bool {
  found = folder.stat(path) else return false
  if found.kind is not :file { return false }

  {
    was_read = standard is :sha256(_)
    standard.accepts(folder, path, found.size) and (not was_read or folder.stat(path) == found)
  } catch io.Error { reason: :denied | :changed | :busy | :missing, .. } {
    false
  }
}
