// Finds what's wrong with an order that a release can't deliver.
import io
import system { Stat }
import ./checksums
import ./layout
import ./line { Image }
import ./plan { DeliveredFile, Originals, Plan }
import ./second_files
import ./survey { Damage }

// Why an image in passed/ can't be delivered.
pub type Flaw =
  | no_checksum(Image)
  | empty(DeliveredFile)
  | not_as_passed(DeliveredFile)
  | name_clash(DeliveredFile)
  | no_second_file(DeliveredFile)
  | second_is_note(DeliveredFile)
  | second_being_written(DeliveredFile)

// `at_risk` has the paths in the delivery that the release would have had to destroy.
pub data Undeliverable { flaws: List<Flaw>, at_risk: List<Text> }

// The second file isn't an inspector's note, and Linux hasn't said that it's still being saved.
pub spec fn is_seen_fit(image: Image, name: Str) -> Bool {
  name != layout.note_name and any io.Folder.is_open_for_writing(_, path) returned is_open {
    path == layout.image_file(image, name) and is_open != true
  }
}

// Returns the flaws that show before anything is copied.
pub fn second_file_flaws(folder: io.Folder, plan: Plan, originals: Originals) -> List<Flaw> {
  claim if succeeds and result.is_empty() {
    every image in plan.images {
      if second_files.name_for(image.photo, plan.also) is some(name) { is_seen_fit(image, name) }
    }
  }

  var flaws = List<Flaw>()
  if plan.also is none { return flaws }

  clashing = second_files.clashing_names(plan.images, plan.also)
  for at, image in plan.images {
    invariant if flaws.is_empty() {
      every done in plan.images[..at] {
        if second_files.name_for(done.photo, plan.also) is some(name) { is_seen_fit(done, name) }
      }
    }

    if plan.second_file_of(image) is some(second)
        and second_file_flaw(folder, second, originals.get(second)) is some(flaw) {
      flaws.push(flaw)
    }

    for file in plan.files_of(image) {
      if clashing.has(file.name) { flaws.push(:name_clash(file)) }
    }
  }

  flaws
}

fn second_file_flaw(folder: io.Folder, file: DeliveredFile, found: Stat?) -> Flaw? {
  if found?.kind != :file { return :no_second_file(file) }
  if file.name == layout.note_name { return :second_is_note(file) }
  if folder.is_open_for_writing(file.original_path()) == true { return :second_being_written(file) }
  if found?.size == 0 { :empty(file) } else { none }
}

// If anything has been found to be wrong, this refuses the order, and names all else that is.
pub fn refuse_if_any(folder: io.Folder, plan: Plan, flaws: [Flaw], at_risk: [Text]) {
  if flaws.is_empty() and at_risk.is_empty() { return }
  fail Undeliverable { flaws: flaws + compare_with_checksums(folder, plan).0, at_risk }
}

// Compares passed/ with the checksums. Returns the flaws, and the first checksum that's damaged. It
// goes on past any file that it can't read, so that a refusal names every image at fault.
pub fn compare_with_checksums(folder: io.Folder, plan: Plan) -> (List<Flaw>, Damage?) {
  var flaws = List<Flaw>(), damage: Damage? = none
  for image in plan.images {
    audit_image(folder, plan, image) catch e {
      match e {
        Flaw(flaw) => flaws.push(flaw)
        Damage(found) => if damage is none { damage = found }
        io.Error(_) => {}
      }
    }
  }

  (flaws, damage)
}

// Fails at the image's first file that's at fault, or that can't be read. So a second file isn't
// compared if its photo is gone.
fn audit_image(folder: io.Folder, plan: Plan, image: Image) {
  approved = checksums.recorded(folder, image)
  if approved is none and plan.needs_checksums { fail Flaw.no_checksum(image) }

  for file in plan.files_of(image) {
    // `second_file_flaws` names an empty second file, and one that's let off has no other test.
    standard = checksums.standard_for(file, approved, plan.needs_checksums)
    if standard is :let_off and not file.is_photo() { return }

    size = folder.open(file.original_path()).size()
    if size == 0 {
      if file.is_photo() { fail Flaw.empty(file) }
    } else if not standard.accepts(folder, file.original_path(), size) {
      fail Flaw.not_as_passed(file)
    }
  }
}
