// Releases an order, in these steps. Copying photos is slow, so that's done under the office's own
// lock, and the workers don't wait for it.
//
// 1. `release_order` finds that every image has passed, and makes a Plan (plan.stet).
// 2. `carry_out` refuses the order for any flaw that shows without copying (audit.stet).
// 3. `write_delivery` discards any old copies (copies.stet), and makes and verifies new ones. It
//    keeps a Receipt for each (receipts.stet).
// 4. `close_order` checks the receipts in a turn at the line, and moves the order to released/.
import io
import ./audit { Undeliverable, is_seen_fit, refuse_if_any, refuse_if_at_fault, second_file_flaws }
import ./checksums { Checksum, Standard }
import ./copies
import ./layout
import ./line { Image }
import ./office { Refusal, check_unreleased, has_seen_released }
import ./plan { DeliveredFile, Originals, Plan, stat_originals }
import ./receipts {
  Receipt, Stamp, are_copies_unchanged, are_originals_unchanged, are_passes_unchanged, stamp_of,
}
import ./second_files { Extension }
import ./shared_folder { copy_file }
import ./survey { Manifest }

// Gathers a finished order's photos in one folder for the customer, with their second files if
// `also` is given, and takes the order off the line.
pub fn release_order(folder: io.Folder, order: Str, also: Extension?) {
  claim if fails Refusal.already_released(_) { has_seen_released(order) }

  // It does what it was asked to. An image is only let off having a checksum if its order's own
  // file says so.
  claim before carry_out(_, plan) {
    plan.order == order
      and plan.also == also
      and (every image in plan.images { image.order == order })
      and last survey.read_json<Manifest>(
        _,
        layout.manifest_in(layout.order_folder(order)),
      ) returned saved
      and plan.needs_checksums == saved.needs_checksums
  }

  claim if succeeds { carry_out returned _ }
  claim never uses files except [
    files.read,
    shared_folder.lock_office,
    shared_folder.look,
    shared_folder.check_run_from_outside,
    carry_out,
  ]

  _office = shared_folder.lock_office(folder)
  check_unreleased(folder, order)

  images = shared_folder.look(folder).images_to_release(order)
  shared_folder.check_run_from_outside(folder, layout.order_folder(order))

  needs_checksums = survey.read_manifest(folder, order).needs_checksums
  plan = Plan { order, images, also, needs_checksums }
  carry_out(folder, plan) catch io.Error(error) {
    if copies.is_interference(folder, plan, error) { fail Refusal.changed(order) }
    fail error
  }
}

// Checks the order, writes its delivery, and closes it.
fn carry_out(folder: io.Folder, plan: Plan) {
  // By the time that the order is closed, the delivery has a copy of each image's photo, and of any
  // second file that was asked for. The copies are on the disk, and haven't been discarded.
  claim before close_order(_, closed, _) { closed == plan and has_filled(plan) }
  claim if succeeds { close_order returned _ }
  claim never uses copy_file except [write_delivery]

  // Nothing is discarded but files in the delivery, and those one at a time.
  claim never uses io.Folder.remove except [write_delivery]
  claim never uses io.Folder.remove_tree
  claim before write_delivery(_, written, _) { written == plan }

  originals = stat_originals(folder, plan.files())
  flaws = second_file_flaws(folder, plan, originals)
  refuse_if_any(folder, plan, flaws, copies.irreplaceable(folder, plan))

  receipts = write_delivery(folder, plan, originals)
  close_order(folder, plan, receipts)
}

spec fn has_filled(plan: Plan) -> Bool {
  (every image in plan.images { deliver(plan: plan, image: image) returned _ })
    and after copy_file returned _ {
      io.Folder.sync_tree(path: plan.delivery()) returned _ and io.Folder.remove never called
    }
}

// Writes the delivery anew, and makes it durable. If it fails, its copies are discarded, since they
// may be what has filled the disk.
fn write_delivery(folder: io.Folder, plan: Plan, originals: Originals) -> List<Receipt> {
  claim if succeeds { has_filled(plan) }

  // No other order's files are copied or discarded, and no second file is copied unless it's asked
  // for.
  claim before deliver(_, given, image, _) { given == plan and plan.images.has(image) }
  claim before copies.discard_if_spare(_, given, file) {
    given == plan and plan.images.has(file.image)
  }

  claim before deliver_file(_, file, _, _) {
    if plan.also is none { file.name == file.image.photo }
  }

  claim never uses copy_file except [deliver]

  refuse_if_any(folder, plan, [], copies.discard(folder, plan))
  fill_delivery(folder, plan, originals) catch e {
    losses = copies.discard(folder, plan) catch cleanup {
      Log.line("retouch: a draft is left behind: {cleanup}")
      []
    }

    // The copying stopped at one file, but a refusal has to name all that are at fault.
    seconds = stat_originals(folder, plan.images.filter_map(image => plan.second_file_of(image)))
    refuse_if_at_fault(folder, plan, second_file_flaws(folder, plan, seconds), losses)

    // Nothing was found in passed/ to explain a bad copy, so someone changed a file meanwhile.
    match e {
      NotAsPassed(_) => fail Refusal.changed(plan.order)
      else => fail e
    }
  }
}

fn fill_delivery(folder: io.Folder, plan: Plan, originals: Originals) -> List<Receipt> {
  folder.make_folders(plan.delivery())
  var receipts = List<Receipt>()
  for at, image in plan.images {
    invariant every done in plan.images[..at] { deliver(plan: plan, image: done) returned _ }
    invariant io.Folder.remove never called

    receipts.append(deliver(folder, plan, image, originals))
  }

  folder.sync_tree(plan.delivery())
  receipts
}

// The image's file of this name has been held to the image's checksum, and has a receipt that says
// so.
spec fn has_delivered(plan: Plan, image: Image, name: Text, receipts: [Receipt]) -> Bool {
  any receipt in receipts {
    receipt.file == DeliveredFile { image, name }
      and checksums.recorded(_, image) returned (receipt.approved)
      and deliver_file(
        _, receipt.file, receipt.approved, plan.needs_checksums,
      ) returned (receipt.stamp)
  }
}

// Copies the image's photo to its order's delivery, and any second file that's asked for.
fn deliver(folder: io.Folder, plan: Plan, image: Image, originals: Originals) -> List<Receipt> {
  claim if succeeds { has_delivered(plan, image, image.photo, result) }
  claim if succeeds and second_files.name_for(image.photo, plan.also) is some(name) {
    has_delivered(plan, image, name, result)
  }

  // Both files are held to the same pass.
  claim checksums.recorded.calls.size <= 1

  // Nothing else is put in the delivery.
  claim before copy_file(_, _, path) {
    path == layout.delivered_file(image, image.photo)
      or (second_files.name_for(image.photo, plan.also) is some(name)
        and path == layout.delivered_file(image, name))
  }

  approved = checksums.recorded(folder, image)
  plan.files_of(image).map(file => {
    stamp = deliver_file(folder, file, approved, plan.needs_checksums)
    Receipt { file, original: originals.get(file), approved, stamp }
  })
}

// Since the file was copied, its copy has been found to have this checksum.
spec fn has_verified(file: DeliveredFile, sha256: Text?) -> Bool {
  after copy_file returned _ {
    any checksums.of_file(_, path) returned found { path == file.copy_path() and sha256 == found }
  }
}

// It's the copy that's compared with the checksum, since the original could change between a
// comparison and the copying.
fn deliver_file(
  folder: io.Folder,
  file: DeliveredFile,
  approved: Checksum?,
  needs_checksum: Bool,
) -> Stamp? {
  claim before copy_file(original, _, path) {
    path == file.copy_path() and any io.Folder.open(_, from) returned opened {
      from == file.original_path() and opened.name == original.name
    }
  }

  claim if succeeds { copy_file returned _ }

  // The customer gets no file that the inspector didn't pass, nor other bytes in one that they did.
  claim if succeeds {
    match approved {
      none => not needs_checksum
      some(checksum) if file.name == file.image.photo => has_verified(file, checksum.sha256)
      some(checksum) => if checksum.second_files is some(passed) {
        has_verified(file, passed.get(file.name))
      }
    }
  }

  copy_out(folder, file, checksums.standard_for(file, approved, needs_checksum))
}

// A file's copy isn't what the inspector passed, or they never passed that file.
data NotAsPassed {}

// Copies the file to the delivery, and fails unless the copy meets the standard.
fn copy_out(folder: io.Folder, file: DeliveredFile, standard: Standard) -> Stamp? {
  // The copy is stamped before it's read back, so no change can come between the two unnoticed.
  claim if succeeds {
    stamp_of(path: file.copy_path()) returned (result)
      and after stamp_of returned _ { checksums.of_file(path: file.copy_path()) returned _ }
  }

  // It only removes the copy that it set out to make, and only if that isn't what passed.
  claim before io.Folder.remove(_, path, _) {
    path == file.copy_path()
      and copy_file(path: path) called
      and last checksums.meets(_, path, standard) returned false
  }

  if standard is :never_passed { fail NotAsPassed {} }

  original = folder.open(file.original_path())
  path = file.copy_path()
  {
    copy_file(original, folder, path)

    // With no checksum to go by, the copy has to match its original.
    expected: Standard = if standard is :let_off {
      :sha256(checksums.of_file(folder, file.original_path()))
    } else {
      standard
    }

    stamp = stamp_of(folder, path)
    if not checksums.meets(folder, path, expected) { fail NotAsPassed {} }
    stamp
  } catch e {
    // A bad copy that was made here is of no use. But a good one may have outlived its original.
    if e is not io.Error { reason: :exists, .. } and not checksums.meets(folder, path, standard) {
      folder.remove(path, durable: false)
    }

    fail e
  }
}

// Takes the order off the line, if it and its delivery are still as they were when it was copied.
fn close_order(folder: io.Folder, plan: Plan, receipts: [Receipt]) {
  // The only thing that's renamed is this order's folder.
  claim before io.Folder.rename_new(_, from, to, durable, into) {
    from == layout.order_folder(plan.order)
      and to == layout.released_folder(plan.order)
      and durable
      and into is none
  }

  claim if succeeds { io.Folder.rename_new returned _ }

  // In the turn that renames it, each of its images has been found to have passed, and to be in the
  // plan. Each second file has been found fit for a customer, whatever its checksum says.
  claim before io.Folder.rename_new(_, _, _, _, _) {
    shared_folder.take_turn returned _ and after shared_folder.take_turn returned _ {
      last survey.read_line returned line
        and line.images.any(image => image.order == plan.order)
        and every image in line.images {
          if image.order == plan.order {
            image.place is :passed
              and plan.images.has(image)
              and if second_files.name_for(image.photo, plan.also) is some(name) {
                is_seen_fit(image, name)
              }
          }
        }
    }
  }

  // The delivery has been looked at again since the wait for that turn.
  claim before io.Folder.rename_new(_, _, _, _, _) {
    after shared_folder.take_turn returned _ { last are_copies_unchanged returned true }
  }

  Plan { order, images, .. } = plan

  // No command moves an image that has passed, but a person may have while the photos were copied.
  // It may even have been reworked, and have passed again.
  turn = shared_folder.take_turn(folder)
  if survey.read_line(folder).images_to_release(order) != images { fail Refusal.changed(order) }

  originals = stat_originals(folder, plan.files())
  if not are_originals_unchanged(receipts, originals) { fail Refusal.changed(order) }
  if not are_passes_unchanged(folder, plan, receipts) { fail Refusal.changed(order) }

  // An editor may have opened a second file, and not yet written to it.
  flaws = second_file_flaws(folder, plan, originals)
  if not flaws.is_empty() { fail Undeliverable { flaws } }

  // This comes last, since any later change to the delivery goes out with it.
  if not are_copies_unchanged(folder, plan, receipts) { fail Refusal.changed(order) }
  turn.change(() => folder.rename_new(layout.order_folder(order), layout.released_folder(order)))
}
