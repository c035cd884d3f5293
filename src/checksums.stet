// What each photo held when it was last passed. That's kept in the order's folder and not in the
// image's, where it could clash with a photo's name, or be replaced along with the photo.
import codec
import io
import json { Json }
import sha256 { Sha256 }
import ./layout
import ./line { Image }
import ./survey

pub type Checksum { sha256: Text }
pub Checksum is Json { is_saved = true }

pub fn of_file(folder: io.Folder, path: Str) -> Checksum {
  file = folder.open(path)
  var hash = Sha256.new()
  file.fail_if_changed(() => file.read_with(chunk => hash.add(chunk)))
  Checksum { sha256: codec.hex(hash.digest()) }
}

// Returns none if the image has never passed, or did so before checksums were kept.
pub fn recorded(folder: io.Folder, image: Image) -> Checksum? {
  claim if succeeds and result is none {
    io.Folder.exists(path: layout.checksum_file(image)) returned false
  }

  path = layout.checksum_file(image)
  if folder.exists(path) { survey.read_json<Checksum>(folder, path) } else { none }
}
