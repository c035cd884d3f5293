// The rules of the line: who may claim which image, and where it goes next. Nothing here touches
// a file.
import ./stages { Limits, Place, Stage }
import ./times { Time }
import ./rules {
  destination, is_due_sooner, is_held_by, is_next, is_open, is_queued, is_under_limits,
  leaves_loops_free, leaves_spare_places, places_filled, places_taken,
}

// `number` counts from 1 within the order. An image is rework from the time that it's first sent
// back, at every stage that it then goes through.
pub data Image { order: Text, number: Int, photo: Text, place: Place, is_rework: Bool = false }

pub data Move { from: Image, to: Image }

// One image has changed its place, and no other has changed at all.
spec fn Move.is_all_that_changed(self, before: Line, after: Line) -> Bool {
  after.limits == before.limits
    and after.due_times == before.due_times
    and @to == Image { ..@from, place: @to.place, is_rework: @to.is_rework }
    and any index in 0..before.images.size {
      before.images[index] == @from and after.images == before.images.with_item_at(index, @to)
    }
}

pub type Refusal =
  | already_holding(Image)
  | nothing_waiting(Stage)
  | full(Stage)
  | holding_nothing
  | wrong_stage(Stage)

// The due time of each order that has one, by the order's name.
pub type DueTimes = Map<Text, Time>

// `images` has every image of every open order, oldest first.
pub type Line {
  pub readonly limits: Limits,
  pub readonly images: List<Image>,
  pub readonly due_times: DueTimes,
}
  // No stage exceeds its limit, counting reserved places.
  claim is_under_limits(@limits, @images)
  claim leaves_loops_free(@limits, @images)
  // Nothing moves an image that has passed.
  claim every method {
    @images.size == old @images.size and every index, image in old @images {
      if image.place is :passed { @images[index] == image }
    }
  }

// Returns none if the images don't fit these limits.
pub fn Line.of(
  limits: Limits,
  take images: List<Image>,
  take due_times: DueTimes = Map(),
) -> Line? {
  claim (result is not none)
    == (is_under_limits(limits, old images) and leaves_loops_free(limits, old images))
  claim if result is some(line) {
    line.limits == limits and line.images == old images and identical(line.due_times, old due_times)
  }

  if not (is_within_limits(limits, images) and has_slack(limits, images)) { return none }
  Line { limits, images, due_times }
}

fn load(images: [Image], stage: Stage) -> Int {
  claim result == places_taken(images, stage)

  images.count(image => image.place.is_at(stage) or image.place.reserves(stage))
}

// The load, less the ways back that inspectors have reserved and may never use.
fn committed(images: [Image], stage: Stage) -> Int {
  claim result == places_filled(images, stage)

  images.count(image => image.place.is_at(stage) or image.place.is_bound_for(stage))
}

fn is_within_limits(limits: Limits, images: [Image]) -> Bool {
  claim result == is_under_limits(limits, images)

  load(images, :outlining) <= limits.outlining
    and load(images, :retouching) <= limits.retouching
    and load(images, :inspection) <= limits.inspection
}

// A rejection sends an image round a loop, which is either the last two stages or all three. A loop
// with every place filled could never turn again, so neither holds more images than it has ordinary
// places. Rework may fill a stage's spare places, but then as many are free further on.
fn has_slack(limits: Limits, images: [Image]) -> Bool {
  claim result == leaves_loops_free(limits, images)

  short_loop = i128(limits.ordinary_at(:retouching)) + limits.inspection
  long_loop = short_loop + limits.ordinary_at(:outlining)
  images.count(image => image.place.is_in_short_loop()) <= short_loop
    and images.count(image => image.place.is_in_long_loop()) <= long_loop
}

// The places that are taken at a stage, including reserved ones.
pub fn Line.load(self, stage: Stage) -> Int {
  claim result == places_taken(@images, stage)

  load(@images, stage)
}

fn Line.has_any_room(self, stage: Stage) -> Bool { @load(stage) < @limits.at(stage) }

// Work on its way forward never takes a spare place, even if it's rework.
fn Line.has_ordinary_room(self, stage: Stage) -> Bool {
  @has_any_room(stage) and committed(@images, stage) < @limits.ordinary_at(stage)
}

pub fn Image.is_waiting_for(self, stage: Stage) -> Bool {
  @place == :waiting(stage) or (@place is :incoming and stage is :outlining)
}

// A key that sorts orders soonest due first, and those with no due time last.
pub fn Line.due_key(self, order: Str) -> (Bool, Moment) {
  if @due_times.get(order) is some(due) { (false, due.instant) } else { (true, Moment.epoch()) }
}

// The position of the image that's next at this stage. Images that have a place there come before
// those that need one, or a full stage could jam. Then rework goes first, then the one due soonest,
// and then the oldest.
fn Line.next_in_queue(self, stage: Stage) -> Int? {
  claim match result {
    some(index) => is_next(@images, @due_times, stage, index)
    none => not @images.any(image => is_queued(image, stage))
  }

  first = try @images.find_min_by(image => {
    is_elsewhere = not image.is_waiting_for(stage)
    (is_elsewhere, image.place is :incoming, not image.is_rework, @due_key(image.order))
  })

  if @images[first].is_waiting_for(stage) { first } else { none }
}

// Returns the stage, if any, that has no place for a claim of this image.
fn Line.full_stage(self, stage: Stage, image: Image) -> Stage? {
  match stage {
    :outlining if not @has_ordinary_room(:retouching) => Stage.retouching
    :outlining if image.place is :incoming and not @has_ordinary_room(:outlining) => Stage.outlining
    :retouching if not @has_ordinary_room(:inspection) => Stage.inspection
    :inspection if not @has_any_room(:retouching) => Stage.retouching
    :inspection if not @has_any_room(:outlining) => Stage.outlining
    else => none
  }
}

pub fn Line.image_held_by(self, worker: Str) -> read Image? {
  @images.first_where(image => image.place.is_claimed_by(worker))
}

// Whether a worker who came to this stage now would get an image.
pub fn Line.can_claim(self, stage: Stage) -> Bool {
  claim result == is_open(@limits, @images, @due_times, stage)

  @next_in_queue(stage) is some(index) and @full_stage(stage, @images[index]) is none
}

// The line can't jam. While any image is waiting, either somebody is at work, and can always hand
// over, or a worker can claim an image.
pub proof fn never_jams(line: Line) {
  require line.images.any(image => image.place is :incoming | :waiting(_))
  require not line.images.any(image => image.place is :claimed(_, _))

  claim line.can_claim(:outlining) or line.can_claim(:retouching) or line.can_claim(:inspection)

  // With nobody at work, nothing is reserved, so every count is made of the three queues.
  images = line.images
  outlining = images.count(image => image.place == :waiting(:outlining))
  retouching = images.count(image => image.place == :waiting(:retouching))
  inspection = images.count(image => image.place == :waiting(:inspection))
  prove load(images, :outlining) == outlining and committed(images, :outlining) == outlining
  prove load(images, :retouching) == retouching and committed(images, :retouching) == retouching
  prove load(images, :inspection) == inspection and committed(images, :inspection) == inspection
  prove images.count(image => image.place.is_in_short_loop()) == retouching + inspection
  prove images.count(image => image.place.is_in_long_loop()) == outlining + retouching + inspection
}

// Gives the worker the next image at this stage, along with the places that it may need next.
pub fn Line.claim_next(edit self, stage: Stage, worker: Str) -> Move {
  // A worker whose hands are free gets an image whenever there's room for the next one.
  claim succeeds
    == (is_open(@limits, old @images, @due_times, stage)
      and not (old @images).any(image => is_held_by(image, worker)))
  claim if succeeds { result.is_all_that_changed(old self, self) } else { self == old self }
  claim leaves_spare_places(@limits, old @images, @images)

  // The worker gets the image at the head of the queue.
  claim if succeeds {
    result.to == Image { ..result.from, place: :claimed(stage, worker) }
      and any index in 0..@images.size {
        is_next(old @images, @due_times, stage, index)
          and (old @images)[index] == result.from
          and @images[index] == result.to
      }
  }

  // That's rework if any has a place in the queue, and no new photo is started while any is
  // waiting.
  claim if succeeds
      and (old @images).any(image => image.is_rework and image.place == :waiting(stage)) {
    result.from.is_rework
  }

  claim if succeeds and result.from.place is :incoming and not result.from.is_rework {
    not (old @images).any(image => image.is_rework and is_queued(image, stage))
  }

  // An image that's due sooner is only left waiting for the sake of rework, or of outlining's
  // queue.
  claim if succeeds {
    every other in old @images {
      if is_queued(other, stage) and is_due_sooner(@due_times, other, result.from) {
        (result.from.is_rework and not other.is_rework)
          or (result.from.place is :waiting(:outlining) and other.place is :incoming)
      }
    }
  }

  if @image_held_by(worker) is some(held) { fail Refusal.already_holding(held) }

  index = @next_in_queue(stage) else fail Refusal.nothing_waiting(stage)
  from = @images[index]
  if @full_stage(stage, from) is some(full) { fail Refusal.full(full) }

  to = Image { ..from, place: :claimed(stage, worker) }
  @images[index] = to
  Move { from, to }
}

// What a worker can do with the image that they hold.
pub type Outcome = finished | passed | rejected(back_to: Stage) | put_back | lost

// Returns the image as it is after that outcome, or none if the stage has no such outcome.
fn Image.after(self, stage: Stage, outcome: Outcome) -> Image? {
  place: Place = match outcome {
    :finished => :waiting(try stage.following)
    :passed if stage is :inspection => :passed
    :rejected(back_to) if stage is :inspection and back_to.takes_rejects => :waiting(back_to)
    :passed | :rejected(_) => return none
    :put_back if stage is :outlining and not @is_rework => :incoming
    :put_back => :waiting(stage)
    :lost => :missing
  }

  Image { ..self, place, is_rework: @is_rework or outcome is :rejected(_) }
}

// Moves the worker's image on. It never has to look for room, since the claim reserved it.
pub fn Line.hand_over(edit self, worker: Str, outcome: Outcome) -> Move {
  claim if succeeds { result.is_all_that_changed(old self, self) } else { self == old self }
  claim if succeeds { is_held_by(result.from, worker) }

  // However full the line is, work can be finished, and an inspector can send an image back. No
  // other outcome is allowed, so no stage can be skipped, and only an inspector passes an image.
  claim match (old @images).first_where(image => is_held_by(image, worker)) {
    some(held) => match destination(held, outcome) {
      some(place) => succeeds and result.from == held and result.to.place == place
      none => fails
    }
    none => fails
  }

  claim if succeeds and result.to.place is :passed {
    outcome is :passed and result.from.place is :claimed(:inspection, _)
  }

  // It goes only to a place that it had already, and only a rejection fills a spare one.
  claim every stage: Stage {
    places_taken(@images, stage) <= places_taken(old @images, stage)
  }

  claim outcome is :rejected(_) or leaves_spare_places(@limits, old @images, @images)

  // A rejection makes an image rework, and rework stays rework.
  claim if succeeds {
    result.to.is_rework == (result.from.is_rework or outcome is :rejected(_))
  }

  claim if succeeds and result.from.is_rework { result.to.place is not :incoming }

  index =
    @images.find_where(image => image.place.is_claimed_by(worker)) else fail Refusal.holding_nothing
  from = @images[index]
  :claimed(stage, _) = from.place else panic("the image was found by its claim")

  to = from.after(stage, outcome) else fail Refusal.wrong_stage(stage)
  @images[index] = to
  Move { from, to }
}

// Whether these, which are all the images of one order, may be delivered.
pub fn is_ready(images: [Image]) -> Bool {
  claim result == (images.size > 0 and every image in images { image.place is :passed })

  not images.is_empty() and images.all(image => image.place is :passed)
}

pub type NotReady = no_such_order | unfinished(passed: Int, of: Int)

// Returns the images of an order that may be released.
pub fn Line.images_to_release(self, order: Str) -> List<Image> {
  claim succeeds
    == (@images.any(image => image.order == order) and every image in @images {
      if image.order == order { image.place is :passed }
    })

  claim if succeeds { result == @images.filter(image => image.order == order) }

  images = @images.filter(image => image.order == order)
  if images.is_empty() { fail NotReady.no_such_order }
  if not is_ready(images) {
    fail NotReady.unfinished(images.count(image => image.place is :passed), images.size)
  }

  images
}
