test "an extension is 1 to 8 ASCII letters or digits" {
  expect Extension.of(each("p", "psd", "PSD", "3", "cr2", "afphoto2")) is not none
  expect Extension.of(each("", ".psd", "a.b", "afphoto22", "p d", "p/d", "p_d", "é", "১")) is none
}

test "a second file has its photo's name, with the last extension replaced" {
  (photo, second) = each(
    ("shirt.jpg", "shirt.psd"),
    ("cap.v2.jpg", "cap.v2.psd"),
    ("shirt.PSD", "shirt.psd"),
    ("shirt.psd.jpg", "shirt.psd.psd"),
    ("shirt.", "shirt.psd"),
    ("shirt", "shirt.psd"),
    ("psd", "psd.psd"),
    (".shirt", ".shirt.psd"),
    (".psd", ".psd.psd"),
    (".shirt.jpg", ".shirt.psd"),
    ("..jpg", "..psd"),
    ("ঢ.jpg", "ঢ.psd"),
  )
  expect name_for(photo, "psd") == second
  expect name_for(photo, none) is none
}

test "a photo that has the extension already needs no second file" {
  expect name_for(each("logo.png", "logo.v2.png", ".logo.png", "..png"), "png") is none
}

test "any file that's asked for is one that could go with its photo" (photo: Text) {
  if name_for(photo, each("psd", "3", "AFPHOTO2")) is some(name) {
    expect could_go_with(photo, name)
  }
}

test "no other file could go with it" {
  name = each("cap.v2.jpg", "cap.psd", "cap.v2", "cap.v2.", "cap.v2.jpg.psd", "cap.v2.psd~", "cap")
  expect not could_go_with("cap.v2.jpg", name)
}

fn clashes_among(photos: [Str]) -> List<Text> {
  images = photos.map(photo => Image { order: "acme", number: 1, photo, place: :passed })
  clashing_names(images, "psd").keys()
}

expect clashes_among(["a.jpg", "A.jpg", "b.psd", "a.v2.jpg"]) == []
expect clashes_among(["a.jpg", "b.jpg", "a.tif", "a"]) == ["a.psd"]
expect clashes_among(["a.psd", "b.jpg", "a.jpg", "b.psd"]) == ["a.psd", "b.psd"]
