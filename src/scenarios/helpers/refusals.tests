// What `release` says when it refuses acme.
import server/scenarios { CommandResult }
import /src/main { failure }

pub fn not_as_passed(number: Int, photo: Str) -> CommandResult {
  failure(
    1,
    "acme.{number} has changed since it passed: restore orders/acme/passed/acme.{number}/{photo}, or move its folder to orders/acme/incoming",
  )
}

pub fn empty_photo(number: Int, photo: Str) -> CommandResult {
  failure(
    1,
    "orders/acme/passed/acme.{number}/{photo} is empty: restore the photo of acme.{number}",
  )
}

pub fn no_checksum(number: Int) -> CommandResult {
  failure(
    1,
    "acme.{number} has no checksum, so it may not have been inspected: move its folder to orders/acme/incoming",
  )
}

pub fn no_second_file(id: Str, path: Str) -> CommandResult {
  failure(
    1,
    "{id} has no second file: orders/acme/passed/{path} is missing, or isn't a regular file",
  )
}

pub fn second_not_as_passed(number: Int, name: Str) -> CommandResult {
  failure(
    1,
    "acme.{number} didn't pass with this {name}: restore orders/acme/passed/acme.{number}/{name}, or move its folder to orders/acme/incoming",
  )
}

pub fn empty_second_file(number: Int, name: Str) -> CommandResult {
  failure(
    1,
    "acme.{number} has an empty second file: restore orders/acme/passed/acme.{number}/{name}, or move its folder to orders/acme/incoming",
  )
}

pub fn still_being_saved(number: Int, name: Str) -> CommandResult {
  failure(
    1,
    "acme.{number} has a second file that's still being saved: close orders/acme/passed/acme.{number}/{name}",
  )
}

pub fn would_be_lost(name: Str) -> CommandResult {
  failure(1, "orders/acme/delivery/{name} would be lost: move it first")
}

pub fn changed_by_hand() -> CommandResult {
  failure(1, "acme was changed by hand while it was being copied: release it again")
}
