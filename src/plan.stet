// What a release is to deliver.
import io
import system { Stat }
import ./layout
import ./line { Image }
import ./second_files { Extension }

pub data Plan { order: Text, images: List<Image>, also: Extension?, needs_checksums: Bool }

pub fn Plan.delivery(self) -> Text { layout.delivery_in(layout.order_folder(@order)) }

// Each image's photo, followed by any second file that's asked for.
pub fn Plan.files(self) -> List<DeliveredFile> { @images.flat_map(image => @files_of(image)) }

pub fn Plan.files_of(self, image: Image) -> List<DeliveredFile> {
  photo = DeliveredFile { image, name: image.photo }
  if @second_file_of(image) is some(second) { [photo, second] } else { [photo] }
}

pub fn Plan.second_file_of(self, image: Image) -> DeliveredFile? {
  DeliveredFile { image, name: try second_files.name_for(image.photo, @also) }
}

// An image's photo, or its second file. It has the same name in passed/ and in the delivery.
pub data DeliveredFile { image: Image, name: Text }

pub fn DeliveredFile.is_photo(self) -> Bool { @name == @image.photo }
pub fn DeliveredFile.original_path(self) -> Text { layout.image_file(@image, @name) }
pub fn DeliveredFile.copy_path(self) -> Text { layout.delivered_file(@image, @name) }

// The Stat of each file that's there in passed/. That changes when a file is edited or replaced.
pub type Originals = Map<DeliveredFile, Stat>

pub fn stat_originals(folder: io.Folder, files: [DeliveredFile]) -> Originals {
  var originals: Originals = Map()
  for file in files {
    found = folder.stat(file.original_path()) catch e {
      // A longer extension can make a name that's too long for any file to have.
      if e.reason is :invalid and not file.is_photo() { none } else { fail e }
    }

    if found is some(stat) { originals[file] = stat }
  }

  originals
}
