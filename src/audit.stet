// Finds what's wrong with an order that a release can't deliver.
import io
import system { Stat }
import ./checksums
import ./layout
import ./line { Image }
import ./plan { DeliveredFile, Originals, Plan }
import ./second_files
import ./shared_folder { WouldBeLost }
import ./survey { Damage }

// Why an order can't be delivered.
pub type Flaw =
  | no_checksum(Image)
  | empty(DeliveredFile)
  | not_as_passed(DeliveredFile)
  | name_clash(DeliveredFile)
  | no_second_file(DeliveredFile)
  | second_is_note(DeliveredFile)
  | second_being_written(DeliveredFile)
  | in_delivery(WouldBeLost)

pub data Undeliverable { flaws: List<Flaw> }

// The second file isn't an inspector's note, and Linux hasn't said that it's still being saved.
pub spec fn is_seen_fit(image: Image, name: Str) -> Bool {
  name != layout.note_name and any io.Folder.is_open_for_writing(_, path) returned is_open {
    path == layout.image_file(image, name) and is_open != true
  }
}

// Returns the flaws that show before anything is copied.
pub fn second_file_flaws(folder: io.Folder, plan: Plan, originals: Originals) -> List<Flaw> {
  claim if succeeds and result.is_empty() {
    every image in plan.images {
      if second_files.name_for(image.photo, plan.also) is some(name) { is_seen_fit(image, name) }
    }
  }

  var flaws = List<Flaw>()
  if plan.also is none { return flaws }

  clashing = second_files.clashing_names(plan.images, plan.also)
  for at, image in plan.images {
    invariant if flaws.is_empty() {
      every done in plan.images[..at] {
        if second_files.name_for(done.photo, plan.also) is some(name) { is_seen_fit(done, name) }
      }
    }

    if plan.second_file_of(image) is some(second)
        and second_file_flaw(folder, second, originals.get(second)) is some(flaw) {
      flaws.push(flaw)
    }

    for file in plan.files_of(image) {
      if clashing.has(file.name) { flaws.push(:name_clash(file)) }
    }
  }

  flaws
}

fn second_file_flaw(folder: io.Folder, file: DeliveredFile, found: Stat?) -> Flaw? {
  if found?.kind != :file { return :no_second_file(file) }
  if file.name == layout.note_name { return :second_is_note(file) }
  if folder.is_open_for_writing(file.original_path()) == true { return :second_being_written(file) }
  if found?.size == 0 { :empty(file) } else { none }
}

// Like `refuse_if_at_fault`, but it only reads passed/ if something is known to be wrong already.
pub fn refuse_if_any(folder: io.Folder, plan: Plan, unfit: [Flaw], losses: [WouldBeLost]) {
  if not (unfit.is_empty() and losses.is_empty()) {
    refuse_if_at_fault(folder, plan, unfit, losses)
  }
}

// Audits passed/, and fails if there's anything wrong with the order. `unfit` is from
// `second_file_flaws`, and `losses` are the files in the delivery that can't be discarded.
pub fn refuse_if_at_fault(folder: io.Folder, plan: Plan, unfit: [Flaw], losses: [WouldBeLost]) {
  (mismatches, damage) = compare_with_checksums(folder, plan)
  flaws = unfit + mismatches + losses.map(loss => Flaw.in_delivery(loss))

  // An image with a damaged checksum can't be compared, so a list of the files that have changed
  // might leave it out. The damage is reported in place of that list. But it doesn't hide the other
  // kinds of flaw, whose lists are whole in any case, and may name a photo's last copy.
  is_named_anyway =
    not unfit.is_empty() or not losses.is_empty() or mismatches.any(flaw => flaw is :no_checksum(_))
  if damage is some(found) and not is_named_anyway { fail found }

  if not flaws.is_empty() { fail Undeliverable { flaws } }
}

// Compares passed/ with the checksums. Returns the flaws, and the first checksum that's damaged. It
// goes on past any file that it can't read, so that a refusal names every image at fault. Such a
// file is only reported if nothing else is wrong, by the failure to copy it.
fn compare_with_checksums(folder: io.Folder, plan: Plan) -> (List<Flaw>, Damage?) {
  var flaws = List<Flaw>(), damage: Damage? = none
  for image in plan.images {
    audit_image(folder, plan, image) catch e {
      match e {
        Flaw(flaw) => flaws.push(flaw)
        Damage(found) => if damage is none { damage = found }
        io.Error(_) => {}
      }
    }
  }

  (flaws, damage)
}

// Fails at the image's first file that's at fault, or that can't be read. So a second file isn't
// compared if its photo is gone.
fn audit_image(folder: io.Folder, plan: Plan, image: Image) {
  approved = checksums.recorded(folder, image)
  if approved is none and plan.needs_checksums { fail Flaw.no_checksum(image) }

  for file in plan.files_of(image) {
    // `second_file_flaws` names an empty second file, and one that's let off has no other test.
    standard = checksums.standard_for(file, approved, plan.needs_checksums)
    if standard is :let_off and not file.is_photo() { return }

    size = folder.open(file.original_path()).size()
    if size == 0 {
      if file.is_photo() { fail Flaw.empty(file) }
    } else if not standard.accepts(folder, file.original_path(), size) {
      fail Flaw.not_as_passed(file)
    }
  }
}
