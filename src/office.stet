// Takes orders in, and sets their due times. Copying photos is slow, so that's done in a draft,
// under the office's own lock, and the workers only wait for the rename that ends it.
import file_details
import io
import json
import ./layout { Label, Name }
import ./line { NotReady }
import ./shared_folder { copy_file }
import ./survey { Damage, Manifest, Photo, Photos }
import ./times { Time }

pub type Refusal =
  | name_taken(order: Text)
  | already_released(order: Text)
  | changed(order: Text)
  | in_the_way(path: Text)
  | left_over(path: Text)
  | bad_photo_name(Text)
  | same_photo_name(Text)

// A file to copy in, and the name that it will have on the line.
pub data Source { path: Path, name: Text }

// The order's list of photos has been found in released/.
pub spec fn has_seen_released(order: Str) -> Bool {
  io.Folder.exists(path: layout.manifest_in(layout.released_folder(order))) returned true
}

// Adds an order with all of its photos, or adds nothing.
pub fn add_order(folder: io.Folder, order: Name, sources: [Source], due: Time?) {
  require sources.size > 0

  // Nothing is discarded or renamed but the draft.
  claim before io.Folder.remove_tree(_, path, _) { path == layout.draft }
  claim before io.Folder.rename_new(_, from, to, _, _) {
    from == layout.draft and to == layout.order_folder(order)
  }

  claim if fails Refusal.already_released(_) { has_seen_released(order) }

  photos = photo_names(sources)
  _office = shared_folder.lock_office(folder)
  if survey.is_order(folder, order) { fail Refusal.name_taken(order) }
  if folder.exists(layout.order_folder(order)) {
    fail Refusal.in_the_way(layout.order_folder(order))
  }

  check_unreleased(folder, order)

  manifest = Manifest { sequence: next_sequence(folder), photos, needs_checksums: true, due }
  write_draft(folder, order, manifest, sources)

  turn = shared_folder.take_turn(folder)
  if survey.find_at_stages(folder, order) is some(path) { fail Refusal.left_over(path) }
  turn.change(() => folder.rename_new(layout.draft, layout.order_folder(order)))
}

fn next_sequence(folder: io.Folder) -> Size {
  orders = survey.read_orders(folder)
  (newest, manifest) = orders.last() else return 1
  path = layout.manifest_in(layout.order_folder(newest))
  Size.of(manifest.sequence + 1) else fail Damage.unreadable(path, "its sequence is too large")
}

// The order will need its name in released/.
pub fn check_unreleased(folder: io.Folder, order: Str) {
  path = layout.released_folder(order)
  if is_released(folder, order) { fail Refusal.already_released(order) }
  if folder.exists(path) { fail Refusal.in_the_way(path) }
}

fn is_released(folder: io.Folder, order: Str) -> Bool {
  path = layout.released_folder(order)
  folder.stat(path)?.kind == :folder and folder.exists(layout.manifest_in(path))
}

// The photos are delivered in one folder, so no two may have the same name.
fn photo_names(sources: [Source]) -> Photos {
  require sources.size > 0

  var seen = Set<Text>()
  sources.map(source => {
    photo = Photo.of(source.name) else fail Refusal.bad_photo_name(source.name)
    if photo == layout.note_name { fail Refusal.bad_photo_name(photo) }
    if seen.has(photo) { fail Refusal.same_photo_name(photo) }
    seen.add(photo)
    photo
  })
}

// Writes a new order's draft, and makes that durable. One that an interrupted command left is
// discarded. So is this one if it fails, since it may be what has filled the disk.
fn write_draft(folder: io.Folder, order: Str, manifest: Manifest, sources: [Source]) {
  folder.remove_tree(layout.draft)
  {
    folder.make_folders(layout.draft)
    fill_draft(folder, order, manifest, sources)
    folder.sync_tree(layout.draft)
  } catch e {
    folder.remove_tree(layout.draft) catch cleanup {
      Log.line("retouch: a draft is left behind: {cleanup}")
    }

    fail e
  }
}

fn fill_draft(folder: io.Folder, order: Str, manifest: Manifest, sources: [Source]) {
  for index, source in sources {
    label = Label { order, number: index + 1 }
    image_folder = "{layout.incoming_in(layout.draft)}/{label.folder_name()}"
    original = file_details.open_regular_file(source.path)
    folder.make_folders(image_folder, durable: false)
    copy_file(original, folder, "{image_folder}/{source.name}")
  }

  folder.make_folders(layout.passed_in(layout.draft), durable: false)
  folder.save(layout.manifest_in(layout.draft), "{json.encode(manifest)}\n", durable: false)
}

// Gives an open order this due time, or clears it. This doesn't take the office's lock, so an order
// can be made urgent while another is being copied.
pub fn set_due(folder: io.Folder, order: Str, due: Time?) {
  // What's saved is the order's file as it was read in this turn, with only its due time changed.
  claim before io.Folder.save(_, path, saved, _, durable) {
    path == layout.manifest_in(layout.order_folder(order))
      and durable
      and shared_folder.take_turn returned _
      and after shared_folder.take_turn returned _ {
        last survey.read_json<Manifest>(_, path) returned found
          and saved == "{json.encode(Manifest { ..found, due })}\n"
      }
  }

  claim if succeeds { io.Folder.save returned _ }
  claim never uses files except [
    files.read,
    shared_folder.take_turn,
    io.File.resize,
    io.Folder.save,
  ]

  turn = shared_folder.take_turn(folder)
  if not survey.is_order(folder, order) {
    if is_released(folder, order) { fail Refusal.already_released(order) }
    fail NotReady.no_such_order
  }

  manifest = Manifest { ..survey.read_manifest(folder, order), due }
  path = layout.manifest_in(layout.order_folder(order))
  turn.change(() => folder.save(path, "{json.encode(manifest)}\n"))
}
