// Reads a line's state from its folders. The caller has to hold the line's lock.
import io
import json { Json }
import ./layout { Label }
import ./line { Image, Line }
import ./stages { Limits, Place, Stage }

// An order's list of photos. An order with a lower `sequence` was added earlier.
pub data Manifest { sequence: Size, photos: Photos }
pub Manifest is Json { is_saved = true }

pub type Photo = Text where layout.is_file_name(it)
pub type Photos = List<Photo> where it.size > 0

// Something that only a change by hand can cause. Nothing moves until it's put right.
pub type Damage = unreadable(path: Text, reason: Text) | in_two_places(Text, Text) | overfull

// An entry whose name is a label. Anything else in the folders, such as Thumbs.db, is ignored.
data Sighting { label: Label, place: Place }

fn Sighting.path(self) -> Text {
  "{layout.shelf(@label.order, @place)}/{@label.folder_name()}"
}

pub fn read_line(folder: io.Folder) -> Line {
  limits = read_json<Limits>(folder, layout.limits_file)
  Line.of(limits, read_images(folder)) else fail Damage.overfull
}

// Returns every image of every open order, oldest first.
pub fn read_images(folder: io.Folder) -> List<Image> {
  orders = read_orders(folder)
  var sightings = sightings_at_stages(folder)
  for (order, _) in orders {
    for place in [Place.incoming, Place.passed] {
      found = sightings_in(folder, layout.shelf(order, place), place)
      sightings.append(found.filter(sighting => sighting.label.order == order))
    }
  }

  locate(orders, sightings)
}

// Returns the open orders, oldest first.
pub fn read_orders(folder: io.Folder) -> List<(Text, Manifest)> {
  var orders = subfolders(folder, layout.open_orders).map(order => {
    (order, read_json<Manifest>(folder, layout.manifest_in(layout.order_folder(order))))
  })

  orders.sort_by(((_, manifest)) => manifest.sequence)
  orders
}

// Returns the path of any image at a stage that has this order's name, even if no such order is
// open.
pub fn find_at_stages(folder: io.Folder, order: Str) -> Text? {
  sightings_at_stages(folder).first_where(sighting => sighting.label.order == order)?.path()
}

// Returns the path of every reservation.
pub fn read_reservations(folder: io.Folder) -> Set<Text> {
  var paths = Set<Text>()
  for stage in Stage.all {
    for name in folder.list_names(layout.reserved(stage)) {
      if Label.parse(name) is not none { paths.add("{layout.reserved(stage)}/{name}") }
    }
  }

  paths
}

// Returns every folder whose entries are part of the line's state.
pub fn state_folders(folder: io.Folder) -> List<Text> {
  var paths = layout.fixed_folders() + [""]
  for stage in Stage.all {
    for worker in subfolders(folder, layout.workers(stage)) {
      paths.push(layout.desk(stage, worker))
    }
  }

  for order in subfolders(folder, layout.open_orders) {
    paths.extend([layout.shelf(order, :incoming), layout.shelf(order, :passed)])
  }

  paths
}

fn locate(orders: [(Text, Manifest)], sightings: [Sighting]) -> List<Image> {
  by_image = sightings.group_by(sighting => (sighting.label.order, sighting.label.number))
  var images = List<Image>()
  for (order, manifest) in orders {
    for index, photo in manifest.photos {
      unseen = Image { order, number: index + 1, photo, place: :missing }
      images.push(match by_image.get((order, unseen.number)) else [] {
        [] => unseen
        [seen] => Image { ..unseen, place: seen.place, is_rework: seen.label.is_rework }
        [first, second, ..] => fail Damage.in_two_places(first.path(), second.path())
      })
    }
  }

  images
}

fn sightings_at_stages(folder: io.Folder) -> List<Sighting> {
  var sightings = List<Sighting>()
  for stage in Stage.all {
    sightings.append(sightings_in(folder, layout.queue(stage), :waiting(stage)))
    for worker in subfolders(folder, layout.workers(stage)) {
      sightings.append(sightings_in(folder, layout.desk(stage, worker), :claimed(stage, worker)))
    }
  }

  sightings
}

fn sightings_in(folder: io.Folder, path: Str, place: Place) -> List<Sighting> {
  folder.list_names(path).filter_map(name => Sighting { label: try Label.parse(name), place })
}

fn subfolders(folder: io.Folder, path: Str) -> List<Text> {
  folder.list(path)
    .filter(entry => entry.stat.kind is :folder and layout.Name.of(entry.name) is not none)
    .map(entry => entry.name)
}

fn read_json<T: Json + Owned>(folder: io.Folder, path: Str) -> T {
  contents = folder.read(path)
  json.decode_saved<T>(contents) catch e { fail Damage.unreadable(path, "{e}") }
}
