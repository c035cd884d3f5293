// Finds what's wrong with an order that a release can't deliver.
import io
import system { Stat }
import ./checksums
import ./layout
import ./line { Image }
import ./plan { Plan }
import ./second_files
import ./survey { Damage }

// Why an image in passed/ can't be delivered.
pub type Flaw =
  | empty(Image)
  | not_as_passed(Image)
  | no_checksum(Image)
  | no_second_file(Image, name: Text)
  | empty_second_file(Image, name: Text)
  | second_is_note(Image)
  | second_being_written(Image, name: Text)
  | name_clash(Image, name: Text)
  | second_not_as_passed(Image, name: Text)

// `at_risk` has the paths in the delivery that the release would have had to destroy.
pub data Undeliverable { flaws: List<Flaw>, at_risk: List<Text> }

// The second file isn't an inspector's note, and Linux hasn't said that it's still being saved.
pub spec fn is_seen_fit(image: Image, name: Str) -> Bool {
  name != layout.note_name and any io.Folder.is_open_for_writing(_, path) returned is_open {
    path == layout.beside_photo(image, name) and is_open != true
  }
}

// Returns the flaws that show before anything is copied. `stats` are from `second_stats`.
pub fn second_file_flaws(folder: io.Folder, plan: Plan, stats: [Stat?]) -> List<Flaw> {
  require stats.size == plan.images.size

  claim if succeeds and result.is_empty() {
    every image in plan.images {
      if second_files.name_for(image.photo, plan.also) is some(name) { is_seen_fit(image, name) }
    }
  }

  var flaws = List<Flaw>()
  if plan.also is none { return flaws }

  clashing = second_files.clashing_names(plan.images, plan.also)
  for at, image in plan.images {
    invariant if flaws.is_empty() {
      every done in plan.images[..at] {
        if second_files.name_for(done.photo, plan.also) is some(name) { is_seen_fit(done, name) }
      }
    }

    if second_files.name_for(image.photo, plan.also) is some(name)
        and second_file_flaw(folder, image, name, stats[at]) is some(flaw) {
      flaws.push(flaw)
    }

    for name in second_files.delivered_names(image, plan.also) {
      if clashing.has(name) { flaws.push(:name_clash(image, name)) }
    }
  }

  flaws
}

fn second_file_flaw(folder: io.Folder, image: Image, name: Str, found: Stat?) -> Flaw? {
  if found?.kind != :file { return :no_second_file(image, name) }
  if name == layout.note_name { return :second_is_note(image) }
  if folder.is_open_for_writing(layout.beside_photo(image, name)) == true {
    return :second_being_written(image, name)
  }

  if found?.size == 0 { :empty_second_file(image, name) } else { none }
}

// If anything has been found to be wrong, this refuses the order, and names all else that is.
pub fn refuse_if_any(folder: io.Folder, plan: Plan, flaws: [Flaw], at_risk: [Text]) {
  if flaws.is_empty() and at_risk.is_empty() { return }
  fail Undeliverable { flaws: flaws + compare_with_checksums(folder, plan).0, at_risk }
}

// Compares passed/ with the checksums. Returns the flaws, and the first checksum that's damaged. It
// goes on past any file that it can't read, so that a refusal names every image at fault.
pub fn compare_with_checksums(folder: io.Folder, plan: Plan) -> (List<Flaw>, Damage?) {
  var flaws = List<Flaw>(), damage: Damage? = none
  for image in plan.images {
    audit_image(folder, plan, image) catch e {
      match e {
        Flaw(flaw) => flaws.push(flaw)
        Damage(found) => if damage is none { damage = found }
        io.Error(_) => {}
      }
    }
  }

  (flaws, damage)
}

fn audit_image(folder: io.Folder, plan: Plan, image: Image) {
  approved = checksums.recorded(folder, image)
  if approved is none and plan.needs_checksums { fail Flaw.no_checksum(image) }

  if folder.open(layout.photo_file(image)).size() == 0 { fail Flaw.empty(image) }
  checksum = approved else return
  if checksums.of_file(folder, layout.photo_file(image)) != checksum.sha256 {
    fail Flaw.not_as_passed(image)
  }

  // One that's missing or empty is left to `second_file_flaws`.
  if second_files.name_for(image.photo, plan.also) is some(name)
      and checksum.second_files is some(passed)
      and folder.open(layout.beside_photo(image, name)).size() > 0
      and passed.get(name) != checksums.of_file(folder, layout.beside_photo(image, name)) {
    fail Flaw.second_not_as_passed(image, name)
  }
}
