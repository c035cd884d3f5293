// Where each thing is kept in a line's folder. README.md has a picture. Paths here are relative to
// that folder.
//
// An image travels in a folder of its own, whose name and position are all of its state. So one
// rename makes a whole move, and an editor that deletes the photo to save it anew doesn't make the
// image seem to have left its stage.
import ./line { Image }
import ./stages { Place, Stage }

pub const limits_file = "limits.json"
pub const lock_file = "lock"
pub const office_lock_file = "office-lock"
pub const draft = ".draft"
pub const open_orders = "orders"
pub const released_orders = "released"

// The inspector's reason for sending an image back, which is kept beside its photo.
pub const note_name = "sent-back.txt"

const rework_suffix = ".rework"

// An order's or a worker's name. Linux allows a file's name 255 bytes, and an image's folder needs
// some of those for its number and its suffix.
pub type Name = Text
  where is_file_name(it) and not it.starts_with(".") and it.size <= 200,
    "must be 1 to 200 bytes long, with no slash, control character or leading dot"

// Whether the text names one entry of a folder, and is safe to print.
pub fn is_file_name(text: Str) -> Bool {
  text is not "" | "." | ".." and not text.chars.any(c => c == '/' or c.is_unsafe_to_print())
}

pub fn order_folder(order: Str) -> Text { "{open_orders}/{order}" }
pub fn released_folder(order: Str) -> Text { "{released_orders}/{order}" }
pub fn delivery_in(order_folder: Str) -> Text { "{order_folder}/delivery" }
pub fn manifest_in(order_folder: Str) -> Text { "{order_folder}/order.json" }
pub fn incoming_in(order_folder: Str) -> Text { "{order_folder}/incoming" }
pub fn passed_in(order_folder: Str) -> Text { "{order_folder}/passed" }
pub fn lost_in(order_folder: Str) -> Text { "{order_folder}/lost" }
pub fn checksums_in(order_folder: Str) -> Text { "{order_folder}/checksums" }
pub fn queue(stage: Stage) -> Text { "{stage.name}/waiting" }
pub fn workers(stage: Stage) -> Text { "{stage.name}/workers" }
pub fn reserved(stage: Stage) -> Text { "reserved/{stage.name}" }
pub fn desk(stage: Stage, worker: Str) -> Text { "{workers(stage)}/{worker}" }

// Where a stray goes if it's in the way. No label ends like this.
pub fn set_aside(path: Str, number: Int) -> Text { "{path}.stray-{number}" }

// The folders that a line has even when it's empty.
pub fn fixed_folders() -> List<Text> {
  var folders: List<Text> = [open_orders, released_orders]
  for stage in Stage.all {
    folders.extend([queue(stage), workers(stage), reserved(stage)])
  }

  folders
}

// The folder that holds this order's images while they're at `place`. Nothing looks for images in
// lost/, since any that's nowhere else is missing.
pub fn shelf(order: Str, place: Place) -> Text {
  match place {
    :incoming => incoming_in(order_folder(order))
    :waiting(stage) => queue(stage)
    :claimed(stage, worker) => desk(stage, worker)
    :passed => passed_in(order_folder(order))
    :missing => lost_in(order_folder(order))
  }
}

// What the name of an image's folder says, as in "acme.7" or "acme.7.rework".
pub data Label { order: Text, number: Int, is_rework: Bool = false }

pub fn Label.of(image: Image) -> Label {
  Label { order: image.order, number: image.number, is_rework: image.is_rework }
}

pub fn Label.folder_name(self) -> Text {
  "{@order}.{@number}{if @is_rework { rework_suffix } else { "" }}"
}

// Returns none for any name that `folder_name` wouldn't have written, such as "acme.07".
pub fn Label.parse(name: Str) -> Label? {
  (order, digits) = name.trim_suffix(rework_suffix).cut_last('.')
  label = Label {
    order,
    number: try (try digits).to_int(),
    is_rework: name.ends_with(rework_suffix),
  }

  if label.folder_name() == name { label } else { none }
}

// What people call the image, as in "acme.7".
pub fn id(image: Image) -> Text {
  Label { order: image.order, number: image.number }.folder_name()
}

pub fn image_folder(image: Image) -> Text {
  "{shelf(image.order, image.place)}/{Label.of(image).folder_name()}"
}

pub fn image_file(image: Image, name: Str) -> Text { "{image_folder(image)}/{name}" }
pub fn note_file(image: Image) -> Text { image_file(image, note_name) }
pub fn photo_file(image: Image) -> Text { image_file(image, image.photo) }

pub fn delivered_file(image: Image, name: Str) -> Text {
  "{delivery_in(order_folder(image.order))}/{name}"
}

pub fn checksum_file(image: Image) -> Text {
  "{checksums_in(order_folder(image.order))}/{id(image)}"
}

// The file that stands for this image's reserved place at a stage.
pub fn reservation(image: Image, stage: Stage) -> Text { "{reserved(stage)}/{id(image)}" }

// The files for the places that this image has reserved.
pub fn reservations(image: Image) -> List<Text> {
  Stage.all.filter(stage => image.place.reserves(stage)).map(stage => reservation(image, stage))
}

test "a label reads back, whatever the order is called" (label: Label) {
  expect Label.parse(label.folder_name()) == label
}

test "an order's name may look like a label" {
  expect Label.parse("a.1.rework.2") == Label { order: "a.1.rework", number: 2 }
}

test "other names aren't labels" {
  expect Label.parse(each("Thumbs.db", "acme", "acme.07", "acme.+7", "acme.7 (copy)", ".rework"))
    is none
}
