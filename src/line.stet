// The rules of the line: who may claim which image, and where it goes next. Nothing here touches
// a file.
import ./stages { Limits, Place, Stage }

// `number` counts from 1 within the order. An image is rework from the time that it's first sent
// back, at every stage that it then goes through.
pub data Image { order: Text, number: Int, photo: Text, place: Place, is_rework: Bool = false }

pub data Move { from: Image, to: Image }

pub type Refusal =
  | already_holding(Image)
  | nothing_waiting(Stage)
  | full(Stage)
  | holding_nothing
  | wrong_stage(Stage)

// `images` has every image of every open order, oldest first.
pub type Line { pub readonly limits: Limits, pub readonly images: List<Image> }
  // No stage exceeds its limit, counting reserved places.
  claim is_within_limits(@limits, @images)

// Returns none if the images don't fit these limits.
pub fn Line.of(limits: Limits, take images: List<Image>) -> Line? {
  if not is_within_limits(limits, images) { return none }
  Line { limits, images }
}

fn load(images: [Image], stage: Stage) -> Int {
  images.count(image => image.place.is_at(stage) or image.place.reserves(stage))
}

// The load, less the ways back that inspectors have reserved and may never use.
fn committed(images: [Image], stage: Stage) -> Int {
  images.count(image => image.place.is_at(stage) or image.place.is_bound_for(stage))
}

fn is_within_limits(limits: Limits, images: [Image]) -> Bool {
  load(images, :outlining) <= limits.outlining
    and load(images, :retouching) <= limits.retouching
    and load(images, :inspection) <= limits.inspection
}

// The places that are taken at a stage, including reserved ones.
pub fn Line.load(self, stage: Stage) -> Int { load(@images, stage) }

fn Line.has_any_room(self, stage: Stage) -> Bool { @load(stage) < @limits.at(stage) }

// Work on its way forward never takes a spare place, even if it's rework.
fn Line.has_ordinary_room(self, stage: Stage) -> Bool {
  @has_any_room(stage) and committed(@images, stage) < @limits.ordinary_at(stage)
}

pub fn Image.is_waiting_for(self, stage: Stage) -> Bool {
  @place == :waiting(stage) or (@place is :incoming and stage is :outlining)
}

// The position of the image that's next at this stage: the oldest rework, or else the oldest image.
fn Line.next_in_queue(self, stage: Stage) -> Int? {
  @images.find_where(image => image.is_waiting_for(stage) and image.is_rework)
    else @images.find_where(image => image.is_waiting_for(stage))
}

// Returns the stage, if any, that has no place for a claim of this image.
fn Line.full_stage(self, stage: Stage, image: Image) -> Stage? {
  match stage {
    :outlining if not @has_ordinary_room(:retouching) => Stage.retouching
    :outlining if image.place is :incoming and not @has_ordinary_room(:outlining) => Stage.outlining
    :retouching if not @has_ordinary_room(:inspection) => Stage.inspection
    :inspection if not @has_any_room(:retouching) => Stage.retouching
    :inspection if not @has_any_room(:outlining) => Stage.outlining
    else => none
  }
}

// Gives the worker the next image at this stage, along with the places that it may need next.
pub fn Line.claim_next(edit self, stage: Stage, worker: Str) -> Move {
  // The worker gets an image that was waiting, and it's rework if any was waiting.
  claim if succeeds {
    result.from.is_waiting_for(stage) and result.to.place == :claimed(stage, worker)
  }

  claim if succeeds
      and (old @images).any(image => image.is_waiting_for(stage) and image.is_rework) {
    result.from.is_rework
  }

  if @images.first_where(image => image.place.is_claimed_by(worker)) is some(held) {
    fail Refusal.already_holding(held)
  }

  index = @next_in_queue(stage) else fail Refusal.nothing_waiting(stage)
  from = @images[index]
  if @full_stage(stage, from) is some(full) { fail Refusal.full(full) }

  to = Image { ..from, place: :claimed(stage, worker) }
  @images[index] = to
  Move { from, to }
}

// What a worker can do with the image that they hold.
pub type Outcome = finished | passed | rejected(back_to: Stage) | put_back

// Returns the image as it is after that outcome, or none if the stage has no such outcome.
fn Image.after(self, stage: Stage, outcome: Outcome) -> Image? {
  place: Place = match outcome {
    :finished => :waiting(try stage.following)
    :passed if stage is :inspection => :passed
    :rejected(back_to) if stage is :inspection and back_to.takes_rejects => :waiting(back_to)
    :passed | :rejected(_) => return none
    :put_back if stage is :outlining and not @is_rework => :incoming
    :put_back => :waiting(stage)
  }

  Image { ..self, place, is_rework: @is_rework or outcome is :rejected(_) }
}

// Moves the worker's image on. It never has to look for room, since the claim reserved it.
pub fn Line.hand_over(edit self, worker: Str, outcome: Outcome) -> Move {
  index =
    @images.find_where(image => image.place.is_claimed_by(worker)) else fail Refusal.holding_nothing
  from = @images[index]
  :claimed(stage, _) = from.place else panic("the image was found by its claim")

  to = from.after(stage, outcome) else fail Refusal.wrong_stage(stage)
  @images[index] = to
  Move { from, to }
}
