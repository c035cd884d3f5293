// Takes orders in, sets their due times, and releases them. Copying photos is slow, so that's done
// in a draft, under the office's own lock, and the workers only wait for the rename that ends it.
import file_details
import io
import json
import system { Stat }
import ./checksums { Checksum }
import ./layout { Label, Name }
import ./line { Image, NotReady }
import ./second_files { Extension }
import ./shared_folder { WouldBeLost }
import ./survey { Damage, Manifest, Photo, Photos }
import ./times { Time }

pub type Refusal =
  | name_taken(order: Text)
  | already_released(order: Text)
  | changed(order: Text)
  | in_the_way(path: Text)
  | left_over(path: Text)
  | bad_photo_name(Text)
  | same_photo_name(Text)

pub data EmptyPhoto { path: Text }

// Why an image in passed/ can't be delivered.
pub type Flaw =
  | empty(Image)
  | not_as_passed(Image)
  | no_checksum(Image)
  | no_second_file(Image, name: Text)
  | name_clash(Image, name: Text)
  | second_not_as_passed(Image, name: Text)

pub data Undeliverable { flaws: List<Flaw> }

// A file to copy in, and the name that it will have on the line.
pub data Source { path: Path, name: Text }

// The order's list of photos has been found in released/.
spec fn has_seen_released(order: Str) -> Bool {
  io.Folder.exists(path: layout.manifest_in(layout.released_folder(order))) returned true
}

// Adds an order with all of its photos, or adds nothing.
pub fn add_order(folder: io.Folder, order: Name, sources: [Source], due: Time?) {
  require sources.size > 0

  // Nothing is discarded or renamed but the draft.
  claim before io.Folder.remove_tree(_, path, _) { path == layout.draft }
  claim before io.Folder.rename_new(_, from, to, _, _) {
    from == layout.draft and to == layout.order_folder(order)
  }

  claim if fails Refusal.already_released(_) { has_seen_released(order) }

  photos = photo_names(sources)
  _office = shared_folder.lock_office(folder)
  if survey.is_order(folder, order) { fail Refusal.name_taken(order) }
  if folder.exists(layout.order_folder(order)) {
    fail Refusal.in_the_way(layout.order_folder(order))
  }

  check_unreleased(folder, order)

  manifest = Manifest { sequence: next_sequence(folder), photos, needs_checksums: true, due }
  write_draft(folder, layout.draft, () => fill_order(folder, order, manifest, sources))

  turn = shared_folder.take_turn(folder)
  if survey.find_at_stages(folder, order) is some(path) { fail Refusal.left_over(path) }
  turn.change(() => folder.rename_new(layout.draft, layout.order_folder(order)))
}

fn next_sequence(folder: io.Folder) -> Size {
  orders = survey.read_orders(folder)
  (newest, manifest) = orders.last() else return 1
  path = layout.manifest_in(layout.order_folder(newest))
  Size.of(manifest.sequence + 1) else fail Damage.unreadable(path, "its sequence is too large")
}

// The order will need its name in released/.
fn check_unreleased(folder: io.Folder, order: Str) {
  path = layout.released_folder(order)
  if is_released(folder, order) { fail Refusal.already_released(order) }
  if folder.exists(path) { fail Refusal.in_the_way(path) }
}

fn is_released(folder: io.Folder, order: Str) -> Bool {
  path = layout.released_folder(order)
  folder.stat(path)?.kind == :folder and folder.exists(layout.manifest_in(path))
}

// The photos are delivered in one folder, so no two may have the same name.
fn photo_names(sources: [Source]) -> Photos {
  require sources.size > 0

  var seen = Set<Text>()
  sources.map(source => {
    photo = Photo.of(source.name) else fail Refusal.bad_photo_name(source.name)
    if photo == layout.note_name { fail Refusal.bad_photo_name(photo) }
    if seen.has(photo) { fail Refusal.same_photo_name(photo) }
    seen.add(photo)
    photo
  })
}

fn fill_order(folder: io.Folder, order: Str, manifest: Manifest, sources: [Source]) {
  for index, source in sources {
    label = Label { order, number: index + 1 }
    image_folder = "{layout.incoming_in(layout.draft)}/{label.folder_name()}"
    original = file_details.open_regular_file(source.path)
    folder.make_folders(image_folder, durable: false)
    copy_photo(original, folder, "{image_folder}/{source.name}")
  }

  folder.make_folders(layout.passed_in(layout.draft), durable: false)
  folder.save(layout.manifest_in(layout.draft), "{json.encode(manifest)}\n", durable: false)
}

// Gives an open order this due time, or clears it. This doesn't take the office's lock, so an order
// can be made urgent while another is being copied.
pub fn set_due(folder: io.Folder, order: Str, due: Time?) {
  // What's saved is the order's file as it was read in this turn, with only its due time changed.
  claim before io.Folder.save(_, path, saved, _, durable) {
    path == layout.manifest_in(layout.order_folder(order))
      and durable
      and shared_folder.take_turn returned _
      and after shared_folder.take_turn returned _ {
        last survey.read_json<Manifest>(_, path) returned found
          and saved == "{json.encode(Manifest { ..found, due })}\n"
      }
  }

  claim if succeeds { io.Folder.save returned _ }
  claim never uses files except [
    files.read,
    shared_folder.take_turn,
    io.File.resize,
    io.Folder.save,
  ]

  turn = shared_folder.take_turn(folder)
  if not survey.is_order(folder, order) {
    if is_released(folder, order) { fail Refusal.already_released(order) }
    fail NotReady.no_such_order
  }

  manifest = Manifest { ..survey.read_manifest(folder, order), due }
  path = layout.manifest_in(layout.order_folder(order))
  turn.change(() => folder.save(path, "{json.encode(manifest)}\n"))
}

// Gathers a finished order's photos in one folder for the customer, with their second files if
// `also` is given, and takes the order off the line.
pub fn release(folder: io.Folder, order: Str, also: Extension?) {
  // The only thing that's renamed is this order's folder.
  claim before io.Folder.rename_new(_, from, to, durable, into) {
    from == layout.order_folder(order)
      and to == layout.released_folder(order)
      and durable
      and into is none
  }

  claim if succeeds { io.Folder.rename_new returned _ }
  claim if fails Refusal.already_released(_) { has_seen_released(order) }

  // In the turn that renames it, each of its images has been found to have passed, and the delivery
  // has a copy of that image's photo, and of any second file that was asked for.
  claim before io.Folder.rename_new(_, _, _, _, _) {
    shared_folder.take_turn returned _
      and (after shared_folder.take_turn returned _ { survey.read_line returned _ })
      and last survey.read_line returned line
      and line.images.any(image => image.order == order)
      and every image in line.images {
        if image.order == order {
          image.place is :passed and deliver(image: image, also: also) returned _
        }
      }
  }

  // No other order's files are copied, and no second file unless it's asked for.
  claim before deliver(_, image, _, asked) { image.order == order and asked == also }
  claim if also is none { deliver_second_file never called }
  claim never uses copy_file except [deliver]

  // An image is only let off having a checksum if its order's own file says so.
  claim before deliver(_, _, needs_checksum, _) {
    last survey.read_json<Manifest>(
      _,
      layout.manifest_in(layout.order_folder(order)),
    ) returned saved and needs_checksum == saved.needs_checksums
  }

  // The copies are on the disk by then, and haven't been discarded.
  claim before io.Folder.rename_new(_, _, _, _, _) {
    after copy_file returned _ {
      io.Folder.sync_tree(path: layout.delivery_in(layout.order_folder(order))) returned _
        and io.Folder.remove_tree never called
    }
  }

  // Nothing is discarded but a draft of the delivery.
  claim before io.Folder.remove_tree(_, path, _) {
    path == layout.delivery_in(layout.order_folder(order))
  }

  _office = shared_folder.lock_office(folder)
  check_unreleased(folder, order)

  images = shared_folder.look(folder).images_to_release(order)
  needs_checksums = survey.read_manifest(folder, order).needs_checksums
  delivery = layout.delivery_in(layout.order_folder(order))
  copied = (photo_stats(folder, images), second_stats(folder, images, also))
  flaws = second_file_flaws(images, also, copied.1)

  // If a second file is missing, one that's in the delivery may be the only copy.
  replaceable = if flaws.is_empty() { also } else { none }
  if find_unreplaceable(folder, delivery, images, replaceable) is some(path) {
    if not flaws.is_empty() { fail Undeliverable { flaws } }
    fail WouldBeLost { path }
  }

  var approved = List<Checksum?>()
  write_draft(
    folder,
    delivery,
    () => approved = fill_delivery(folder, images, needs_checksums, also, flaws),
  )

  // No command moves an image that has passed, but a person may have while the photos were copied.
  // It may even have been reworked, and have passed again.
  turn = shared_folder.take_turn(folder)
  if survey.read_line(folder).images_to_release(order) != images { fail Refusal.changed(order) }
  if (photo_stats(folder, images), second_stats(folder, images, also)) != copied {
    fail Refusal.changed(order)
  }

  if images.map(image => narrowed(checksums.recorded(folder, image), also)) != approved {
    fail Refusal.changed(order)
  }

  turn.change(() => folder.rename_new(layout.order_folder(order), layout.released_folder(order)))
}

// A photo's Stat changes when it's edited or replaced.
fn photo_stats(folder: io.Folder, images: [Image]) -> List<Stat?> {
  images.map(image => folder.stat(layout.photo_file(image)))
}

// The Stat of each image's second file, if it needs one and has it.
fn second_stats(folder: io.Folder, images: [Image], also: Extension?) -> List<Stat?> {
  images.map(image => {
    name = try second_files.name_for(image.photo, also)

    // A longer extension can make a name that's too long for any file to have.
    folder.stat(layout.beside_photo(image, name)) catch io.Error { reason: :invalid, .. } { none }
  })
}

// Returns the flaws that show before anything is copied. `stats` are from `second_stats`.
fn second_file_flaws(images: [Image], also: Extension?, stats: [Stat?]) -> List<Flaw> {
  require stats.size == images.size

  var flaws = List<Flaw>()
  if also is none { return flaws }

  clashing = second_files.clashing_names(images, also)
  for at, image in images {
    if second_files.name_for(image.photo, also) is some(name) and stats[at]?.kind != :file {
      flaws.push(:no_second_file(image, name))
    }

    for name in second_files.delivered_names(image, also) {
      if clashing.has(name) { flaws.push(:name_clash(image, name)) }
    }
  }

  flaws
}

// An interrupted release leaves nothing in the delivery but copies of these images' files. Returns
// the path of anything else.
fn find_unreplaceable(
  folder: io.Folder,
  delivery: Str,
  images: [Image],
  also: Extension?,
) -> Text? {
  found = try folder.stat(delivery)
  if found.kind is not :folder { return delivery }

  names = Set.of(images.flat_map(image => second_files.delivered_names(image, also)))
  for entry in folder.list(delivery) {
    if not (entry.stat.kind is :file and names.has(entry.name)) { return "{delivery}/{entry.name}" }
  }

  none
}

// Leaves out the second files' checksums if the release has nothing to do with those.
fn narrowed(checksum: Checksum?, also: Extension?) -> Checksum? {
  if also is none { Checksum { sha256: try checksum?.sha256 } } else { checksum }
}

// Returns the checksums that each image was held to. It goes on past any that fails, and adds to
// the `flaws` that are known, so that a refusal names every one, even if another photo is gone.
fn fill_delivery(
  folder: io.Folder,
  images: [Image],
  needs_checksums: Bool,
  also: Extension?,
  take flaws: List<Flaw>,
) -> List<Checksum?> {
  var approved = List<Checksum?>()
  var trouble: io.Error? = none, damage: Damage? = none
  for at, image in images {
    invariant if flaws.is_empty() and trouble is none and damage is none {
      every done in images[..at] { deliver(image: done, also: also) returned _ }
    }

    approved.push(narrowed(deliver(folder, image, needs_checksums, also), also)) catch e {
      match e {
        EmptyPhoto(_) => flaws.push(:empty(image))
        Flaw(flaw) => flaws.push(flaw)
        io.Error(error) => if trouble is none { trouble = error }
        Damage(found) => if damage is none { damage = found }
      }
    }
  }

  outranks_damage =
    flaws.any(flaw => flaw is :no_checksum(_) | :no_second_file(_, _) | :name_clash(_, _))
  if damage is some(found) and not outranks_damage { fail found }
  if not flaws.is_empty() { fail Undeliverable { flaws } }
  if trouble is some(error) { fail error }
  approved
}

// Copies the image's photo to its order's delivery, and any second file that's asked for. Returns
// the recorded checksum, if any.
fn deliver(folder: io.Folder, image: Image, needs_checksum: Bool, also: Extension?) -> Checksum? {
  claim if succeeds {
    deliver_photo(image: image, needs_checksum: needs_checksum) returned (result)
  }

  claim if succeeds and second_files.name_for(image.photo, also) is some(name) {
    deliver_second_file(_, image, name, result) returned _
  }

  // Nothing else is put in the delivery.
  claim before copy_file(_, _, path) {
    path == layout.delivered_photo(image)
      or (second_files.name_for(image.photo, also) is some(name)
        and path == layout.delivered_file(image, name))
  }

  approved = deliver_photo(folder, image, needs_checksum)
  if second_files.name_for(image.photo, also) is some(name) {
    deliver_second_file(folder, image, name, approved)
  }

  approved
}

// Copies the photo under the name that it came with. Returns the recorded checksum, if any. It's
// the copy that's compared with that, since the photo could change between a comparison and the
// copying.
fn deliver_photo(folder: io.Folder, image: Image, needs_checksum: Bool) -> Checksum? {
  claim before copy_photo(original, _, path) {
    path == layout.delivered_photo(image) and any io.Folder.open(_, opened) returned file {
      opened == layout.photo_file(image) and file.name == original.name
    }
  }

  claim if succeeds { copy_photo returned _ }
  claim if succeeds and needs_checksum { result is not none }

  claim if succeeds {
    any checksums.recorded(_, asked) returned found { asked == image and found == result }
  }

  claim if succeeds and result is some(approved) {
    after copy_photo returned _ {
      any checksums.of_file(_, path) returned found {
        path == layout.delivered_photo(image) and found == approved.sha256
      }
    }
  }

  approved = checksums.recorded(folder, image)
  if approved is none and needs_checksum { fail Flaw.no_checksum(image) }

  copy_photo(folder.open(layout.photo_file(image)), folder, layout.delivered_photo(image))
  if approved is some(checksum)
      and checksums.of_file(folder, layout.delivered_photo(image)) != checksum.sha256 {
    fail Flaw.not_as_passed(image)
  }

  approved
}

fn deliver_second_file(folder: io.Folder, image: Image, name: Str, approved: Checksum?) {
  claim before copy_file(original, _, path) {
    path == layout.delivered_file(image, name) and any io.Folder.open(_, opened) returned file {
      opened == layout.beside_photo(image, name) and file.name == original.name
    }
  }

  claim if succeeds { copy_file returned _ }

  // The customer gets no file that the inspector didn't pass, nor other bytes in one that they did.
  claim if succeeds and approved is some(checksum) and checksum.second_files is some(passed) {
    after copy_file returned _ {
      any checksums.of_file(_, path) returned found {
        path == layout.delivered_file(image, name) and passed.get(name) == found
      }
    }
  }

  path = layout.delivered_file(image, name)
  _ = copy_file(folder.open(layout.beside_photo(image, name)), folder, path)
  if approved is some(checksum)
      and checksum.second_files is some(passed)
      and passed.get(name) != checksums.of_file(folder, path) {
    fail Flaw.second_not_as_passed(image, name)
  }
}

// Has `fill` write a new folder at `path`, and makes that durable. One that an interrupted command
// left there is discarded. So is this one if it fails, since it may be what has filled the disk.
fn write_draft<E>(folder: io.Folder, path: Str, fill: fn() fails E) {
  folder.remove_tree(path)
  {
    folder.make_folders(path)
    fill()
    folder.sync_tree(path)
  } catch e {
    folder.remove_tree(path) catch cleanup {
      Log.line("retouch: a draft is left behind: {cleanup}")
    }

    fail e
  }
}

fn copy_photo(original: io.File, folder: io.Folder, path: Str) {
  // Every photo comes onto the line and leaves it by this function, so none does so empty.
  claim if succeeds {
    any io.File.add(_, chunk) returned _ { chunk.size > 0 }
  }

  if not copy_file(original, folder, path) { fail EmptyPhoto { path: original.name } }
}

// Returns whether it had any bytes. The copy gets the permissions of any new file, and not the
// original's, so that every worker can edit it even if the original was read-only.
fn copy_file(original: io.File, folder: io.Folder, path: Str) -> Bool {
  duplicate = folder.create_new(path, replacing: none)
  var has_bytes = false
  original.fail_if_changed(() => original.read_with(chunk => {
    duplicate.add(chunk)
    if not chunk.is_empty() { has_bytes = true }
  }))

  duplicate.close()
  has_bytes
}
