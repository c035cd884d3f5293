// Takes orders in, sets their due times, and releases them. Copying photos is slow, so that's done
// in a draft, under the office's own lock, and the workers only wait for the rename that ends it.
import file_details
import io
import json
import system { Stat }
import ./checksums { Checksum, Standard }
import ./copies { Plan, Stamp, Stamps }
import ./layout { Label, Name }
import ./line { Image, NotReady }
import ./second_files { Extension }
import ./shared_folder
import ./survey { Damage, Manifest, Photo, Photos }
import ./times { Time }

pub type Refusal =
  | name_taken(order: Text)
  | already_released(order: Text)
  | changed(order: Text)
  | in_the_way(path: Text)
  | left_over(path: Text)
  | bad_photo_name(Text)
  | same_photo_name(Text)

pub data EmptyPhoto { path: Text }

// Why an image in passed/ can't be delivered.
pub type Flaw =
  | empty(Image)
  | not_as_passed(Image)
  | no_checksum(Image)
  | no_second_file(Image, name: Text)
  | empty_second_file(Image, name: Text)
  | second_is_note(Image)
  | second_being_written(Image, name: Text)
  | name_clash(Image, name: Text)
  | second_not_as_passed(Image, name: Text)

// `at_risk` has the paths in the delivery that the release would have had to destroy.
pub data Undeliverable { flaws: List<Flaw>, at_risk: List<Text> }

// A file to copy in, and the name that it will have on the line.
pub data Source { path: Path, name: Text }

// The order's list of photos has been found in released/.
spec fn has_seen_released(order: Str) -> Bool {
  io.Folder.exists(path: layout.manifest_in(layout.released_folder(order))) returned true
}

// Adds an order with all of its photos, or adds nothing.
pub fn add_order(folder: io.Folder, order: Name, sources: [Source], due: Time?) {
  require sources.size > 0

  // Nothing is discarded or renamed but the draft.
  claim before io.Folder.remove_tree(_, path, _) { path == layout.draft }
  claim before io.Folder.rename_new(_, from, to, _, _) {
    from == layout.draft and to == layout.order_folder(order)
  }

  claim if fails Refusal.already_released(_) { has_seen_released(order) }

  photos = photo_names(sources)
  _office = shared_folder.lock_office(folder)
  if survey.is_order(folder, order) { fail Refusal.name_taken(order) }
  if folder.exists(layout.order_folder(order)) {
    fail Refusal.in_the_way(layout.order_folder(order))
  }

  check_unreleased(folder, order)

  manifest = Manifest { sequence: next_sequence(folder), photos, needs_checksums: true, due }
  write_draft(folder, () => fill_order(folder, order, manifest, sources))

  turn = shared_folder.take_turn(folder)
  if survey.find_at_stages(folder, order) is some(path) { fail Refusal.left_over(path) }
  turn.change(() => folder.rename_new(layout.draft, layout.order_folder(order)))
}

fn next_sequence(folder: io.Folder) -> Size {
  orders = survey.read_orders(folder)
  (newest, manifest) = orders.last() else return 1
  path = layout.manifest_in(layout.order_folder(newest))
  Size.of(manifest.sequence + 1) else fail Damage.unreadable(path, "its sequence is too large")
}

// The order will need its name in released/.
fn check_unreleased(folder: io.Folder, order: Str) {
  path = layout.released_folder(order)
  if is_released(folder, order) { fail Refusal.already_released(order) }
  if folder.exists(path) { fail Refusal.in_the_way(path) }
}

fn is_released(folder: io.Folder, order: Str) -> Bool {
  path = layout.released_folder(order)
  folder.stat(path)?.kind == :folder and folder.exists(layout.manifest_in(path))
}

// The photos are delivered in one folder, so no two may have the same name.
fn photo_names(sources: [Source]) -> Photos {
  require sources.size > 0

  var seen = Set<Text>()
  sources.map(source => {
    photo = Photo.of(source.name) else fail Refusal.bad_photo_name(source.name)
    if photo == layout.note_name { fail Refusal.bad_photo_name(photo) }
    if seen.has(photo) { fail Refusal.same_photo_name(photo) }
    seen.add(photo)
    photo
  })
}

fn fill_order(folder: io.Folder, order: Str, manifest: Manifest, sources: [Source]) {
  for index, source in sources {
    label = Label { order, number: index + 1 }
    image_folder = "{layout.incoming_in(layout.draft)}/{label.folder_name()}"
    original = file_details.open_regular_file(source.path)
    folder.make_folders(image_folder, durable: false)
    copy_file(original, folder, "{image_folder}/{source.name}")
  }

  folder.make_folders(layout.passed_in(layout.draft), durable: false)
  folder.save(layout.manifest_in(layout.draft), "{json.encode(manifest)}\n", durable: false)
}

// Gives an open order this due time, or clears it. This doesn't take the office's lock, so an order
// can be made urgent while another is being copied.
pub fn set_due(folder: io.Folder, order: Str, due: Time?) {
  // What's saved is the order's file as it was read in this turn, with only its due time changed.
  claim before io.Folder.save(_, path, saved, _, durable) {
    path == layout.manifest_in(layout.order_folder(order))
      and durable
      and shared_folder.take_turn returned _
      and after shared_folder.take_turn returned _ {
        last survey.read_json<Manifest>(_, path) returned found
          and saved == "{json.encode(Manifest { ..found, due })}\n"
      }
  }

  claim if succeeds { io.Folder.save returned _ }
  claim never uses files except [
    files.read,
    shared_folder.take_turn,
    io.File.resize,
    io.Folder.save,
  ]

  turn = shared_folder.take_turn(folder)
  if not survey.is_order(folder, order) {
    if is_released(folder, order) { fail Refusal.already_released(order) }
    fail NotReady.no_such_order
  }

  manifest = Manifest { ..survey.read_manifest(folder, order), due }
  path = layout.manifest_in(layout.order_folder(order))
  turn.change(() => folder.save(path, "{json.encode(manifest)}\n"))
}

// The second file isn't an inspector's note, and Linux hasn't said that it's still being saved.
spec fn is_seen_fit(image: Image, name: Str) -> Bool {
  name != layout.note_name and any io.Folder.is_open_for_writing(_, path) returned is_open {
    path == layout.beside_photo(image, name) and is_open != true
  }
}

// Gathers a finished order's photos in one folder for the customer, with their second files if
// `also` is given, and takes the order off the line.
pub fn release(folder: io.Folder, order: Str, also: Extension?) {
  claim if fails Refusal.already_released(_) { has_seen_released(order) }

  // It does what it was asked to. An image is only let off having a checksum if its order's own
  // file says so.
  claim before carry_out(_, plan) {
    plan.order == order
      and plan.also == also
      and (every image in plan.images { image.order == order })
      and last survey.read_json<Manifest>(
        _,
        layout.manifest_in(layout.order_folder(order)),
      ) returned saved
      and plan.needs_checksums == saved.needs_checksums
  }

  claim if succeeds { carry_out returned _ }
  claim never uses files except [
    files.read,
    shared_folder.lock_office,
    shared_folder.look,
    shared_folder.check_run_from_outside,
    carry_out,
  ]

  _office = shared_folder.lock_office(folder)
  check_unreleased(folder, order)

  images = shared_folder.look(folder).images_to_release(order)
  shared_folder.check_run_from_outside(folder, layout.order_folder(order))

  needs_checksums = survey.read_manifest(folder, order).needs_checksums
  plan = Plan { order, images, also, needs_checksums }
  carry_out(folder, plan) catch io.Error(error) {
    if copies.is_interference(folder, plan, error) { fail Refusal.changed(order) }
    fail error
  }
}

// Writes the delivery, and closes the order.
fn carry_out(folder: io.Folder, plan: Plan) {
  // By the time that the order is closed, the delivery has a copy of each image's photo, and of any
  // second file that was asked for. The copies are on the disk, and haven't been discarded.
  claim before close_order(_, closed, _, _, _) { closed == plan and has_filled(plan) }
  claim if succeeds { close_order returned _ }
  claim never uses copy_file except [write_delivery]

  // Nothing is discarded but files in the delivery, and those one at a time.
  claim never uses io.Folder.remove except [write_delivery]
  claim never uses io.Folder.remove_tree
  claim before write_delivery(_, written, _) { written == plan }

  copied = (photo_stats(folder, plan.images), second_stats(folder, plan.images, plan.also))
  flaws = second_file_flaws(folder, plan, copied.1)
  refuse_if_any(folder, plan, flaws, copies.irreplaceable(folder, plan))

  var stamps: Stamps = Map()
  approved = write_delivery(folder, plan, edit stamps)
  close_order(folder, plan, copied, approved, stamps)
}

spec fn has_filled(plan: Plan) -> Bool {
  (every image in plan.images { deliver(image: image, also: plan.also) returned _ })
    and after copy_file returned _ {
      io.Folder.sync_tree(path: plan.delivery()) returned _ and io.Folder.remove never called
    }
}

// Takes the order off the line, if it and its delivery are still as they were when it was copied.
fn close_order(
  folder: io.Folder,
  plan: Plan,
  copied: (List<Stat?>, List<Stat?>),
  approved: [Checksum?],
  stamps: Stamps,
) {
  require copied.1.size == plan.images.size

  // The only thing that's renamed is this order's folder.
  claim before io.Folder.rename_new(_, from, to, durable, into) {
    from == layout.order_folder(plan.order)
      and to == layout.released_folder(plan.order)
      and durable
      and into is none
  }

  claim if succeeds { io.Folder.rename_new returned _ }

  // In the turn that renames it, each of its images has been found to have passed, and to be in the
  // plan. Each second file has been found fit for a customer, whatever its checksum says.
  claim before io.Folder.rename_new(_, _, _, _, _) {
    shared_folder.take_turn returned _ and after shared_folder.take_turn returned _ {
      last survey.read_line returned line
        and line.images.any(image => image.order == plan.order)
        and every image in line.images {
          if image.order == plan.order {
            image.place is :passed
              and plan.images.has(image)
              and if second_files.name_for(image.photo, plan.also) is some(name) {
                is_seen_fit(image, name)
              }
          }
        }
    }
  }

  // The delivery has been looked at again since the wait for that turn.
  claim before io.Folder.rename_new(_, _, _, _, _) {
    after shared_folder.take_turn returned _ { last copies.are_unchanged returned true }
  }

  Plan { order, images, also, .. } = plan

  // No command moves an image that has passed, but a person may have while the photos were copied.
  // It may even have been reworked, and have passed again.
  turn = shared_folder.take_turn(folder)
  if survey.read_line(folder).images_to_release(order) != images { fail Refusal.changed(order) }
  if (photo_stats(folder, images), second_stats(folder, images, also)) != copied {
    fail Refusal.changed(order)
  }

  if images.map(image => narrowed(checksums.recorded(folder, image), also)) != approved {
    fail Refusal.changed(order)
  }

  // An editor may have opened a second file, and not yet written to it.
  flaws = second_file_flaws(folder, plan, copied.1)
  if not flaws.is_empty() { fail Undeliverable { flaws, at_risk: [] } }

  // This comes last, since any later change to the delivery goes out with it.
  if not copies.are_unchanged(folder, plan, stamps) { fail Refusal.changed(order) }
  turn.change(() => folder.rename_new(layout.order_folder(order), layout.released_folder(order)))
}

// A photo's Stat changes when it's edited or replaced.
fn photo_stats(folder: io.Folder, images: [Image]) -> List<Stat?> {
  images.map(image => folder.stat(layout.photo_file(image)))
}

// The Stat of each image's second file, if it needs one and has it.
fn second_stats(folder: io.Folder, images: [Image], also: Extension?) -> List<Stat?> {
  images.map(image => {
    name = try second_files.name_for(image.photo, also)

    // A longer extension can make a name that's too long for any file to have.
    folder.stat(layout.beside_photo(image, name)) catch io.Error { reason: :invalid, .. } { none }
  })
}

// Returns the flaws that show before anything is copied. `stats` are from `second_stats`.
fn second_file_flaws(folder: io.Folder, plan: Plan, stats: [Stat?]) -> List<Flaw> {
  require stats.size == plan.images.size

  claim if succeeds and result.is_empty() {
    every image in plan.images {
      if second_files.name_for(image.photo, plan.also) is some(name) { is_seen_fit(image, name) }
    }
  }

  var flaws = List<Flaw>()
  if plan.also is none { return flaws }

  clashing = second_files.clashing_names(plan.images, plan.also)
  for at, image in plan.images {
    invariant if flaws.is_empty() {
      every done in plan.images[..at] {
        if second_files.name_for(done.photo, plan.also) is some(name) { is_seen_fit(done, name) }
      }
    }

    if second_files.name_for(image.photo, plan.also) is some(name)
        and second_file_flaw(folder, image, name, stats[at]) is some(flaw) {
      flaws.push(flaw)
    }

    for name in second_files.delivered_names(image, plan.also) {
      if clashing.has(name) { flaws.push(:name_clash(image, name)) }
    }
  }

  flaws
}

fn second_file_flaw(folder: io.Folder, image: Image, name: Str, found: Stat?) -> Flaw? {
  if found?.kind != :file { return :no_second_file(image, name) }
  if name == layout.note_name { return :second_is_note(image) }
  if folder.is_open_for_writing(layout.beside_photo(image, name)) == true {
    return :second_being_written(image, name)
  }

  if found?.size == 0 { :empty_second_file(image, name) } else { none }
}

// If anything has been found to be wrong, this refuses the order, and names all else that is.
fn refuse_if_any(folder: io.Folder, plan: Plan, flaws: [Flaw], at_risk: [Text]) {
  if flaws.is_empty() and at_risk.is_empty() { return }
  fail Undeliverable { flaws: flaws + audit(folder, plan).0, at_risk }
}

// Compares passed/ with the checksums. Returns the flaws, and the first checksum that's damaged. It
// goes on past any file that it can't read, so that a refusal names every image at fault.
fn audit(folder: io.Folder, plan: Plan) -> (List<Flaw>, Damage?) {
  var flaws = List<Flaw>(), damage: Damage? = none
  for image in plan.images {
    audit_image(folder, plan, image) catch e {
      match e {
        Flaw(flaw) => flaws.push(flaw)
        Damage(found) => if damage is none { damage = found }
        io.Error(_) => {}
      }
    }
  }

  (flaws, damage)
}

fn audit_image(folder: io.Folder, plan: Plan, image: Image) {
  approved = checksums.recorded(folder, image)
  if approved is none and plan.needs_checksums { fail Flaw.no_checksum(image) }

  if folder.open(layout.photo_file(image)).size() == 0 { fail Flaw.empty(image) }
  checksum = approved else return
  if checksums.of_file(folder, layout.photo_file(image)) != checksum.sha256 {
    fail Flaw.not_as_passed(image)
  }

  // One that's missing or empty is left to `second_file_flaws`.
  if second_files.name_for(image.photo, plan.also) is some(name)
      and checksum.second_files is some(passed)
      and folder.open(layout.beside_photo(image, name)).size() > 0
      and passed.get(name) != checksums.of_file(folder, layout.beside_photo(image, name)) {
    fail Flaw.second_not_as_passed(image, name)
  }
}

// Leaves out the second files' checksums if the release has nothing to do with those.
fn narrowed(checksum: Checksum?, also: Extension?) -> Checksum? {
  if also is none { Checksum { sha256: try checksum?.sha256 } } else { checksum }
}

// Writes the delivery anew, and makes it durable. Returns the checksums that each image was held
// to. If it fails, its copies are discarded, since they may be what has filled the disk.
fn write_delivery(folder: io.Folder, plan: Plan, edit stamps: Stamps) -> List<Checksum?> {
  claim if succeeds { has_filled(plan) }

  // No other order's files are copied or discarded, and no second file is copied unless it's asked
  // for.
  claim before deliver(_, image, needs_checksum, also, _) {
    plan.images.has(image) and needs_checksum == plan.needs_checksums and also == plan.also
  }

  claim before copies.discard_if_spare(_, given, image, _) {
    given == plan and plan.images.has(image)
  }

  claim if plan.also is none { deliver_second_file never called }
  claim never uses copy_file except [deliver]

  refuse_if_any(folder, plan, [], copies.discard(folder, plan))
  fill_delivery(folder, plan, edit stamps) catch e {
    at_risk = copies.discard(folder, plan) catch cleanup {
      Log.line("retouch: a draft is left behind: {cleanup}")
      []
    }

    seconds = second_stats(folder, plan.images, plan.also)
    refuse_if_any(folder, plan, second_file_flaws(folder, plan, seconds), at_risk)
    (flaws, damage) = audit(folder, plan)
    if damage is some(found) and not flaws.any(flaw => flaw is :no_checksum(_)) { fail found }
    if not flaws.is_empty() { fail Undeliverable { flaws, at_risk: [] } }
    fail e
  }
}

fn fill_delivery(folder: io.Folder, plan: Plan, edit stamps: Stamps) -> List<Checksum?> {
  folder.make_folders(plan.delivery())
  var approved = List<Checksum?>()
  for at, image in plan.images {
    invariant every done in plan.images[..at] { deliver(image: done, also: plan.also) returned _ }
    invariant io.Folder.remove never called

    checksum = deliver(folder, image, plan.needs_checksums, plan.also, edit stamps)
    approved.push(narrowed(checksum, plan.also))
  }

  folder.sync_tree(plan.delivery())
  approved
}

// Copies the image's photo to its order's delivery, and any second file that's asked for. Returns
// the recorded checksum, if any.
fn deliver(
  folder: io.Folder,
  image: Image,
  needs_checksum: Bool,
  also: Extension?,
  edit stamps: Stamps,
) -> Checksum? {
  claim if succeeds {
    deliver_photo(image: image, needs_checksum: needs_checksum) returned (result)
  }

  claim if succeeds and second_files.name_for(image.photo, also) is some(name) {
    deliver_second_file(_, image, name, result, _) returned _
  }

  // Nothing else is put in the delivery.
  claim before copy_file(_, _, path) {
    path == layout.delivered_photo(image)
      or (second_files.name_for(image.photo, also) is some(name)
        and path == layout.delivered_file(image, name))
  }

  approved = deliver_photo(folder, image, needs_checksum, edit stamps)
  if second_files.name_for(image.photo, also) is some(name) {
    deliver_second_file(folder, image, name, approved, edit stamps)
  }

  approved
}

// Copies the photo under the name that it came with. Returns the recorded checksum, if any. It's
// the copy that's compared with that, since the photo could change between a comparison and the
// copying.
fn deliver_photo(
  folder: io.Folder,
  image: Image,
  needs_checksum: Bool,
  edit stamps: Stamps,
) -> Checksum? {
  claim before copy_file(original, _, path) {
    path == layout.delivered_photo(image) and any io.Folder.open(_, opened) returned file {
      opened == layout.photo_file(image) and file.name == original.name
    }
  }

  claim if succeeds { copy_file returned _ }
  claim if succeeds and needs_checksum { result is not none }

  claim if succeeds {
    any checksums.recorded(_, asked) returned found { asked == image and found == result }
  }

  claim if succeeds and result is some(approved) {
    after copy_file returned _ {
      any checksums.of_file(_, path) returned found {
        path == layout.delivered_photo(image) and found == approved.sha256
      }
    }
  }

  approved = checksums.recorded(folder, image)
  standard = checksums.standard_for(image, image.photo, approved, needs_checksum)
  stamps[image.photo] = copy_out(folder, image, image.photo, standard)
  approved
}

fn deliver_second_file(
  folder: io.Folder,
  image: Image,
  name: Str,
  approved: Checksum?,
  edit stamps: Stamps,
) {
  require name != image.photo

  claim before copy_file(original, _, path) {
    path == layout.delivered_file(image, name) and any io.Folder.open(_, opened) returned file {
      opened == layout.beside_photo(image, name) and file.name == original.name
    }
  }

  claim if succeeds { copy_file returned _ }

  // The customer gets no file that the inspector didn't pass, nor other bytes in one that they did.
  claim if succeeds and approved is some(checksum) and checksum.second_files is some(passed) {
    after copy_file returned _ {
      any checksums.of_file(_, path) returned found {
        path == layout.delivered_file(image, name) and passed.get(name) == found
      }
    }
  }

  standard = checksums.standard_for(image, name, approved, is_needed: false)
  stamps[name] = copy_out(folder, image, name, standard)
}

// Copies the image's file of this name to the delivery, and fails unless the copy meets the
// standard. An audit then says why, unless something was changed meanwhile.
fn copy_out(folder: io.Folder, image: Image, name: Str, standard: Standard) -> Stamp? {
  // The copy is stamped before it's read back, so no change can come between the two unnoticed.
  claim if succeeds {
    copies.stamp(path: layout.delivered_file(image, name)) returned (result)
      and after copies.stamp returned _ {
        checksums.of_file(path: layout.delivered_file(image, name)) returned _
      }
  }

  // It only removes the copy that it set out to make, and only if that isn't what passed.
  claim before io.Folder.remove(_, path, _) {
    path == layout.delivered_file(image, name)
      and copy_file(path: path) called
      and last checksums.meets(_, path, standard) returned false
  }

  if standard is :never_passed { fail Refusal.changed(image.order) }

  original = folder.open(layout.beside_photo(image, name))
  path = layout.delivered_file(image, name)
  {
    copy_file(original, folder, path)

    // With no checksum to go by, the copy has to match its original.
    expected: Standard = if standard is :let_off {
      :sha256(checksums.of_file(folder, layout.beside_photo(image, name)))
    } else {
      standard
    }

    stamp = copies.stamp(folder, path)
    if not checksums.meets(folder, path, expected) { fail Refusal.changed(image.order) }
    stamp
  } catch e {
    // A bad copy that was made here is of no use. But a good one may have outlived its original.
    if e is not io.Error { reason: :exists, .. } and not checksums.meets(folder, path, standard) {
      folder.remove(path, durable: false)
    }

    fail e
  }
}

// Has `fill` write a new order's draft, and makes that durable. One that an interrupted command
// left is discarded. So is this one if it fails, since it may be what has filled the disk.
fn write_draft<E>(folder: io.Folder, fill: fn() fails E) {
  folder.remove_tree(layout.draft)
  {
    folder.make_folders(layout.draft)
    fill()
    folder.sync_tree(layout.draft)
  } catch e {
    folder.remove_tree(layout.draft) catch cleanup {
      Log.line("retouch: a draft is left behind: {cleanup}")
    }

    fail e
  }
}

// The copy gets the permissions of any new file, and not the original's, so that every worker can
// edit it even if the original was read-only.
fn copy_file(original: io.File, folder: io.Folder, path: Str) {
  // Every file comes onto the line and leaves it by this function, so none does so empty.
  claim if succeeds {
    any io.File.add(_, chunk) returned _ { chunk.size > 0 }
  }

  duplicate = folder.create_new(path, replacing: none)
  var has_bytes = false
  original.fail_if_changed(() => original.read_with(chunk => {
    duplicate.add(chunk)
    if not chunk.is_empty() { has_bytes = true }
  }))

  duplicate.close()
  if not has_bytes { fail EmptyPhoto { path: original.name } }
}
