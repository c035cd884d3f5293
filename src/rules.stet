// The terms that claims use to state the line's rules. They spell out each place and each limit,
// and call none of the code's helpers, so that a slip in one of those can't change a rule to match.
import ./line { Image }
import ./stages { Limits, Stage }

// The images that are at a stage, and those that have reserved a place there.
pub spec fn places_taken(images: [Image], stage: Stage) -> Int {
  match stage {
    :outlining => images.count(
      image => image.place is :waiting(:outlining) | :claimed(:outlining | :inspection, _)
    )
    :retouching => images.count(image => image.place is :waiting(:retouching) | :claimed(_, _))
    :inspection => images.count(
      image => image.place is :waiting(:inspection) | :claimed(:retouching | :inspection, _)
    )
  }
}

// The same, without the inspectors' ways back.
pub spec fn places_filled(images: [Image], stage: Stage) -> Int {
  match stage {
    :outlining =>
      images.count(image => image.place is :waiting(:outlining) | :claimed(:outlining, _))
    :retouching => images.count(
      image => image.place is :waiting(:retouching) | :claimed(:outlining | :retouching, _)
    )
    :inspection => places_taken(images, :inspection)
  }
}

pub spec fn is_under_limits(limits: Limits, images: [Image]) -> Bool {
  places_taken(images, :outlining) <= limits.outlining
    and places_taken(images, :retouching) <= limits.retouching
    and places_taken(images, :inspection) <= limits.inspection
}

// The last two stages, and all three together, hold no more images than they have ordinary places.
// An image that's being outlined counts toward both.
pub spec fn leaves_loops_free(limits: Limits, images: [Image]) -> Bool {
  images.count(image => image.place is :waiting(:retouching | :inspection) | :claimed(_, _))
      <= limits.retouching + limits.inspection - limits.spare
    and images.count(image => image.place is :waiting(_) | :claimed(_, _))
      <= limits.outlining + limits.retouching + limits.inspection - 2 * limits.spare
}
