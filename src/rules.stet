// The terms that claims use to state the line's rules. They spell out each place and each limit,
// and call none of the code's helpers, so that a slip in one of those can't change a rule to match.
import ./line { DueTimes, Image, Outcome }
import ./stages { Limits, Place, Stage }

// The images that are at a stage, and those that have reserved a place there.
pub spec fn places_taken(images: [Image], stage: Stage) -> Int {
  match stage {
    :outlining => images.count(
      image => image.place is :waiting(:outlining) | :claimed(:outlining | :inspection, _)
    )
    :retouching => images.count(image => image.place is :waiting(:retouching) | :claimed(_, _))
    :inspection => images.count(
      image => image.place is :waiting(:inspection) | :claimed(:retouching | :inspection, _)
    )
  }
}

// The same, without the inspectors' ways back.
pub spec fn places_filled(images: [Image], stage: Stage) -> Int {
  match stage {
    :outlining =>
      images.count(image => image.place is :waiting(:outlining) | :claimed(:outlining, _))
    :retouching => images.count(
      image => image.place is :waiting(:retouching) | :claimed(:outlining | :retouching, _)
    )
    :inspection => places_taken(images, :inspection)
  }
}

pub spec fn is_under_limits(limits: Limits, images: [Image]) -> Bool {
  places_taken(images, :outlining) <= limits.outlining
    and places_taken(images, :retouching) <= limits.retouching
    and places_taken(images, :inspection) <= limits.inspection
}

// The last two stages, and all three together, hold no more images than they have ordinary places.
// An image that's being outlined counts toward both.
pub spec fn leaves_loops_free(limits: Limits, images: [Image]) -> Bool {
  images.count(image => image.place is :waiting(:retouching | :inspection) | :claimed(_, _))
      <= limits.retouching + limits.inspection - limits.spare
    and images.count(image => image.place is :waiting(_) | :claimed(_, _))
      <= limits.outlining + limits.retouching + limits.inspection - 2 * limits.spare
}

// No stage has been filled any further into its spare places. Inspection has none.
pub spec fn leaves_spare_places(limits: Limits, before: [Image], after: [Image]) -> Bool {
  places_filled(after, :outlining)
      <= max(places_filled(before, :outlining), limits.outlining - limits.spare)
    and places_filled(after, :retouching)
      <= max(places_filled(before, :retouching), limits.retouching - limits.spare)
}

pub spec fn is_queued(image: Image, stage: Stage) -> Bool {
  match image.place {
    :incoming => stage is :outlining
    :waiting(at) => at == stage
    else => false
  }
}

// Of two images in one queue, the one with the lower rank goes first.
spec fn rank(image: Image) -> Int {
  (if image.place is :incoming { 2 } else { 0 }) + (if image.is_rework { 0 } else { 1 })
}

// An order with no due time comes after all that have one.
pub spec fn is_due_sooner(due_times: DueTimes, image: Image, other: Image) -> Bool {
  match (due_times.get(image.order), due_times.get(other.order)) {
    (some(due), some(other_due)) => due.instant < other_due.instant
    (some(_), none) => true
    (none, _) => false
  }
}

// The image at `index` is at the head of this stage's queue. Among equals, that's the one due
// soonest, and then the oldest.
pub spec fn is_next(images: [Image], due_times: DueTimes, stage: Stage, index: Int) -> Bool {
  0 <= index < images.size and is_queued(images[index], stage) and every other in 0..images.size {
    if is_queued(images[other], stage) {
      rank(images[index]) < rank(images[other])
        or (rank(images[index]) == rank(images[other])
          and (is_due_sooner(due_times, images[index], images[other])
            or (not is_due_sooner(due_times, images[other], images[index]) and index <= other)))
    }
  }
}

// If the image at `index` were claimed, by anyone, every stage would still be within its limit, and
// no spare place would have been filled.
spec fn has_room_for(limits: Limits, images: [Image], stage: Stage, index: Int) -> Bool {
  if not 0 <= index < images.size { return false }
  after = images.with_item_at(index, Image { ..images[index], place: :claimed(stage, "") })
  is_under_limits(limits, after) and leaves_spare_places(limits, images, after)
}

// There's room for the image at the head of this stage's queue.
pub spec fn is_open(limits: Limits, images: [Image], due_times: DueTimes, stage: Stage) -> Bool {
  any index in 0..images.size {
    is_next(images, due_times, stage, index) and has_room_for(limits, images, stage, index)
  }
}

pub spec fn is_held_by(image: Image, worker: Str) -> Bool {
  image.place is :claimed(_, holder) and holder == worker
}

// Where a claimed image goes after this outcome, or none if its stage has no such outcome.
pub spec fn destination(image: Image, outcome: Outcome) -> Place? {
  match (image.place, outcome) {
    (:claimed(:outlining, _), :finished) => Place.waiting(:retouching)
    (:claimed(:retouching, _), :finished) => Place.waiting(:inspection)
    (:claimed(:inspection, _), :passed) => Place.passed
    (:claimed(:inspection, _), :rejected(:outlining)) => Place.waiting(:outlining)
    (:claimed(:inspection, _), :rejected(:retouching)) => Place.waiting(:retouching)
    (:claimed(:outlining, _), :put_back) if not image.is_rework => Place.incoming
    (:claimed(stage, _), :put_back) => Place.waiting(stage)
    (:claimed(_, _), :lost) => Place.missing
    else => none
  }
}
