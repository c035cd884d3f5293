// The order that the tests of release use, and what may become of it.
import io
import json
import server/scenarios { remove_file, write_file }
import /src/checksums
import /src/main { by_hand, ok, work_at }
import /src/stages { Stage }
import /src/survey
import ./changes { Change, change }
import ./files { digest }

// Adds acme as the program did before it marked orders as needing checksums.
pub fn add_older_order() {
  _ = ok("add acme in/a.jpg in/b.jpg")
  write_file("line/orders/acme/order.json", `{"sequence":1,"photos":["a.jpg","b.jpg"]}` + "\n")
}

// Adds acme, and passes each photo with a file of the given name beside it. Each file holds its
// own name.
pub fn pass_with(photos: [(Str, Str)]) {
  for (photo, _) in photos { write_file("in/{photo}", photo) }
  _ = ok("add acme {photos.map(((photo, _)) => "in/{photo}").join(" ")}")
  for at, (_, second) in photos {
    write_file("line/orders/acme/incoming/acme.{at + 1}/{second}", second)
    work_at(Stage.all)
  }
}

pub fn pass_layered_order() { pass_with([("a.jpg", "a.psd"), ("b.jpg", "b.psd")]) }

pub fn move_to_delivery(image: Str, name: Str) {
  by_hand(() => {
    io.make_folders("line/orders/acme/delivery")
    io.rename("line/orders/acme/passed/{image}/{name}", "line/orders/acme/delivery/{name}")
  })
}

pub table AcmeFile | number: Int | file_name: Str | is_second: Bool {
  a_jpg            | 1           | "a.jpg"        | false
  a_psd            | 1           | "a.psd"        | true
  b_jpg            | 2           | "b.jpg"        | false
  b_psd            | 2           | "b.psd"        | true
}

pub fn AcmeFile.original(self) -> Text { "line/orders/acme/passed/acme.{@number}/{@file_name}" }
pub fn AcmeFile.draft(self) -> Text { "line/orders/acme/delivery/{@file_name}" }

pub type AcmePhoto = AcmeFile where not it.is_second

// What the line has on record of acme.1's pass.
pub type Record = whole | from_before_also | from_before_checksums | deleted | damaged

// Writes acme as it is once both of its layered images have passed. Each file holds its own name.
pub fn write_passed_order(record: Record) {
  by_hand(() => {
    for folder in ["orders", "released"] { io.remove_tree("line/{folder}/acme") }
    io.make_folders("line/orders/acme/incoming")
  })

  manifest = survey.Manifest {
    sequence: 1,
    photos: ["a.jpg", "b.jpg"],
    needs_checksums: record is not :from_before_checksums,
  }

  write_file("line/orders/acme/order.json", json.encode(manifest))
  for file in AcmeFile.all { write_file(file.original(), file.file_name) }
  for (id, photo, second) in [("acme.1", "a.jpg", "a.psd"), ("acme.2", "b.jpg", "b.psd")] {
    checksum = checksums.Checksum {
      sha256: digest(photo),
      second_files: Map.of_pairs([(Text(second), digest(second))]),
    }

    write_file("line/orders/acme/checksums/{id}", json.encode(checksum))
  }

  path = "line/orders/acme/checksums/acme.1"
  match record {
    :whole => {}
    :from_before_also =>
      write_file(path, json.encode(checksums.Checksum { sha256: digest("a.jpg") }))
    :from_before_checksums | :deleted => remove_file(path)
    :damaged => write_file(path, "damaged")
  }
}

// Two of these are the originals, and have the same size.
pub table Picture | bytes: Str {
  a               | "photo a"
  b               | "photo b"
  longer          | "photo a, and more"
}

// What may become of an image that has passed, which leaves it in passed/ with a given picture.
pub type Event = passed_again | rejected_and_moved_back | folder_replaced | edited(Edit)

pub type Edit = Change where it is :written_over_in_secret | :saved_anew

pub fn befall(photo: AcmePhoto, event: Event, picture: Picture) {
  id = "acme.{photo.number}"
  passed: Path = "line/orders/acme/passed/{id}"
  match event {
    :passed_again | :rejected_and_moved_back => {
      by_hand(() => io.rename(passed, "line/orders/acme/incoming/{id}"))
      work_at([:outlining, :retouching])
      write_file(ok("claim inspection mita").trim(), picture.bytes)
      if event is :passed_again {
        _ = ok("pass mita")
      } else {
        _ = ok("reject mita --note no")
        by_hand(() => io.rename("line/retouching/waiting/{id}.rework", passed))
      }
    }
    :folder_replaced => {
      change("line/orders/acme/passed/{id}", :now_a_folder)
      change(photo.original(), :saved_anew, picture.bytes)
    }
    :edited(how) => {
      change(photo.original(), how, picture.bytes)
      if how is :saved_anew {
        change("line/orders/acme/passed/{id}/layers.psd", how, picture.bytes)
      }
    }
  }
}
