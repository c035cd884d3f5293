// Reads a line's state from its folders. The caller has to hold the line's lock.
import io
import json { Json }
import unix { FileInfo }
import ./layout { Label }
import ./line { DueTimes, Image, Line }
import ./stages { Limits, Place, Stage }
import ./times { Time }

// An order's list of photos. An order with a lower `sequence` was added earlier.
pub data Manifest {
  sequence: Size,
  photos: Photos,
  needs_checksums: Bool = false,  // An older order's images may have passed before those were kept.
  due: Time? = none,
}

pub Manifest is Json {
  is_saved = true
  omits_defaults = true
}

pub type Photo = Text where layout.is_file_name(it)
pub type Photos = List<Photo> where it.size > 0

// Something that only a change by hand can cause. Nothing moves until it's put right.
pub type Damage = unreadable(path: Text, reason: Text) | in_two_places(Text, Text) | overfull

// A folder whose name is a label. Anything else in the folders, such as Thumbs.db, is ignored.
data Sighting { label: Label, place: Place }

fn Sighting.path(self) -> Text {
  "{layout.shelf(@label.order, @place)}/{@label.folder_name()}"
}

pub fn read_line(folder: io.Folder) -> Line {
  claim if succeeds {
    (last read_json<Limits>(_, layout.limits_file) returned saved and result.limits == saved)
      and (last locate returned images and result.images == images)
  }

  claim if succeeds {
    last read_orders returned orders and are_due_times_of(result.due_times, orders)
  }

  limits = read_json<Limits>(folder, layout.limits_file)
  orders = read_orders(folder)
  Line.of(limits, read_images(folder, orders), due_times_of(orders)) else fail Damage.overfull
}

// No order's due time is left out, and none is made up.
spec fn are_due_times_of(due_times: DueTimes, orders: [(Text, Manifest)]) -> Bool {
  (every order in orders {
    if order.1.due is not none { due_times.has(order.0) }
  })
    and every name, due in due_times {
      any order in orders { order.0 == name and order.1.due == due }
    }
}

fn due_times_of(orders: [(Text, Manifest)]) -> DueTimes {
  claim are_due_times_of(result, orders)

  var due_times = Map<Text, Time>()
  for (order, manifest) in orders {
    if manifest.due is some(due) { due_times[order] = due }
  }

  due_times
}

// Returns every image of these orders, in the same order.
pub fn read_images(folder: io.Folder, orders: [(Text, Manifest)]) -> List<Image> {
  var sightings = sightings_at_stages(folder)
  for (order, _) in orders {
    for place in [Place.incoming, Place.passed] {
      found = sightings_in(folder, layout.shelf(order, place), place)
      sightings.append(found.filter(sighting => sighting.label.order == order))
    }
  }

  locate(orders, sightings)
}

// Returns the open orders, oldest first.
pub fn read_orders(folder: io.Folder) -> List<(Text, Manifest)> {
  claim if succeeds {
    every at in 1..result.size { result[at - 1].1.sequence <= result[at].1.sequence }
  }

  var orders = order_names(folder).map(order => (order, read_manifest(folder, order)))
  orders.sort_by(((_, manifest)) => manifest.sequence)
  orders
}

pub fn read_manifest(folder: io.Folder, order: Str) -> Manifest {
  read_json<Manifest>(folder, layout.manifest_in(layout.order_folder(order)))
}

// Returns the path of any image at a stage that has this order's name, even if no such order is
// open.
pub fn find_at_stages(folder: io.Folder, order: Str) -> Text? {
  sightings_at_stages(folder).first_where(sighting => sighting.label.order == order)?.path()
}

// Returns the path of every reservation. They're empty, so a file that isn't is a stray.
pub fn read_reservations(folder: io.Folder) -> Set<Text> {
  var paths = Set<Text>()
  for stage in Stage.all {
    for entry in folder.list(layout.reserved(stage)) {
      if entry.stat.kind is :file and entry.stat.size == 0 and Label.parse(entry.name) is not none {
        paths.add("{layout.reserved(stage)}/{entry.name}")
      }
    }
  }

  paths
}

// Returns every folder whose entries are part of the line's state.
pub fn state_folders(folder: io.Folder) -> List<Text> {
  var paths = layout.fixed_folders() + [""]
  for stage in Stage.all {
    for worker in named_folders(folder, layout.workers(stage)) {
      paths.push(layout.desk(stage, worker))
    }
  }

  for order in order_names(folder) {
    paths.push(layout.order_folder(order))
    paths.extend([layout.shelf(order, :incoming), layout.shelf(order, :passed)])

    // This one is only made when it's needed.
    lost = layout.shelf(order, :missing)
    if folder.stat(lost)?.kind == :folder { paths.push(lost) }
  }

  paths
}

spec fn photos_of(order: Text, photos: [Text]) -> [(Text, Int, Text)] {
  range_list(0, photos.size).map(index => (order, index + 1, photos[index]))
}

spec fn listed_photos(orders: [(Text, Manifest)]) -> [(Text, Int, Text)] {
  orders.flat_map(((order, manifest)) => photos_of(order, manifest.photos))
}

spec fn is_as_seen(image: Image, sightings: [Sighting]) -> Bool {
  match sightings.filter(
    seen => seen.label.order == image.order and seen.label.number == image.number
  ) {
    [] => image.place is :missing
    [seen] => image.place == seen.place and image.is_rework == seen.label.is_rework
    else => false
  }
}

fn locate(orders: [(Text, Manifest)], sightings: [Sighting]) -> List<Image> {
  // Every photo of every order is listed, in order, even if its image wasn't seen.
  claim if succeeds {
    result.map(image => (image.order, image.number, image.photo)) == listed_photos(orders)
  }

  // Each image is where it was seen, and it's only missing if it wasn't.
  claim if succeeds {
    every image in result { is_as_seen(image, sightings) }
  }

  by_image = sightings.group_by(sighting => (sighting.label.order, sighting.label.number))
  var images = List<Image>()
  for done, (order, manifest) in orders {
    invariant images.map(image => (image.order, image.number, image.photo))
      == listed_photos(orders[..done])

    for index, photo in manifest.photos {
      invariant images.map(image => (image.order, image.number, image.photo))
        == listed_photos(orders[..done]) + photos_of(order, manifest.photos)[..index]
      invariant every image in images { is_as_seen(image, sightings) }

      unseen = Image { order, number: index + 1, photo, place: :missing }
      images.push(match by_image.get((order, unseen.number)) else [] {
        [] => unseen
        [seen] => Image { ..unseen, place: seen.place, is_rework: seen.label.is_rework }
        [first, second, ..] => fail Damage.in_two_places(first.path(), second.path())
      })
    }
  }

  images
}

fn sightings_at_stages(folder: io.Folder) -> List<Sighting> {
  var sightings = List<Sighting>()
  for stage in Stage.all {
    sightings.append(sightings_in(folder, layout.queue(stage), :waiting(stage)))
    for worker in named_folders(folder, layout.workers(stage)) {
      sightings.append(sightings_in(folder, layout.desk(stage, worker), :claimed(stage, worker)))
    }
  }

  sightings
}

fn sightings_in(folder: io.Folder, path: Str, place: Place) -> List<Sighting> {
  subfolders(folder, path).filter_map(name => Sighting { label: try Label.parse(name), place })
}

// A folder that has none of an order's parts is a stray. One that has only some of them is a
// damaged order, and ignoring that would hide its images from the limits.
pub fn is_order(folder: io.Folder, name: Str) -> Bool {
  folder.stat(layout.order_folder(name))?.kind == :folder
    and (folder.exists(layout.manifest_in(layout.order_folder(name)))
      or folder.exists(layout.shelf(name, :incoming))
      or folder.exists(layout.shelf(name, :passed)))
}

fn order_names(folder: io.Folder) -> List<Text> {
  named_folders(folder, layout.open_orders).filter(name => is_order(folder, name))
}

// The folders that could be an order's or a worker's.
fn named_folders(folder: io.Folder, path: Str) -> List<Text> {
  subfolders(folder, path).filter(name => layout.Name.of(name) is not none).sorted()
}

// Returns their names, in no particular order. This takes each entry's kind from the listing, where
// the disk gives it. `list` looks each one up, which more than doubles a move's time in a large
// order.
fn subfolders(folder: io.Folder, path: Str) -> List<Text> {
  entries = match FileInfo.read_folder(folder.subfolder(path).handle) {
    :ok(listed) => listed
    :failed(reason) => fail folder.error(path, reason)
  }

  entries.filter_map(entry => {
    name = entry.text()
    kind = if entry.kind is :unknown { try folder.stat("{path}/{name}")?.kind } else { entry.kind }
    if kind is :folder { name } else { none }
  })
}

pub fn read_json<T: Json + Owned>(folder: io.Folder, path: Str) -> T {
  contents = folder.read(path)
  json.decode_saved<T>(contents) catch e { fail Damage.unreadable(path, "{e}") }
}
