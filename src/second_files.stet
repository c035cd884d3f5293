// A second file is one beside a photo, such as shirt.psd beside shirt.jpg, that `release --also`
// delivers with it. Only its name picks it out.
import ./line { Image }

pub type Extension = Text
  where 1 <= it.size <= 8 and it.bytes.all(byte => byte.is_letter() or byte.is_digit()),
    "must be 1 to 8 ASCII letters or digits, with no dot"

// The name of the file that goes with this photo. There's none if no extension is asked for, or if
// the photo has it already.
pub fn name_for(photo: Str, also: Extension?) -> Text? {
  name = "{without_extension(photo)}.{try also}"
  if name == photo { none } else { name }
}

// A leading dot doesn't begin an extension.
fn without_extension(photo: Str) -> Str {
  (before, _) = photo.cut_last('.')
  if before.is_empty() { photo } else { before }
}

// Whether `--also` could ask for a file of this name.
pub fn could_go_with(photo: Str, name: Str) -> Bool {
  (_, some(ending)) = name.cut_last('.') else return false
  name_for(photo, Extension.of(ending)) == name
}

// The names that an image's files get in the delivery.
fn delivered_names(image: Image, also: Extension?) -> List<Text> {
  if name_for(image.photo, also) is some(second) { [image.photo, second] } else { [image.photo] }
}

// The names that more than one file would get in the delivery.
pub fn clashing_names(images: [Image], also: Extension?) -> Set<Text> {
  var seen = Set<Text>(), clashing = Set<Text>()
  for name in images.flat_map(image => delivered_names(image, also)) {
    if seen.has(name) { clashing.add(name) }
    seen.add(name)
  }

  clashing
}
