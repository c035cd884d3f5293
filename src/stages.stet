// The three stages, their limits, and the places where an image can be.
import cli
import json { Json }

pub table Stage | following: Stage? | takes_rejects: Bool {
  outlining     | some(:retouching) | true
  retouching    | some(:inspection) | true
  inspection    | none              | false
}

pub type Limit = Int where it >= 1, "must be at least 1"

pub data Limits {
  outlining: Limit,   // the most images at outlining
  retouching: Limit,  // the most images at retouching
  inspection: Limit,  // the most images at inspection
  spare: Limit,       // how many places at outlining and at retouching are kept for rework
}
  where spare < outlining and spare < retouching,
    "outlining and retouching each need more places than the spare ones"

pub Limits is cli.Cli
pub Limits is Json { is_saved = true }

pub fn Limits.at(self, stage: Stage) -> Int {
  match stage {
    :outlining => @outlining
    :retouching => @retouching
    :inspection => @inspection
  }
}

pub fn Limits.spare_at(self, stage: Stage) -> Int {
  if stage.takes_rejects { @spare } else { 0 }
}

// The places that work may fill on its way forward.
pub fn Limits.ordinary_at(self, stage: Stage) -> Int { @at(stage) - @spare_at(stage) }

pub type Place =
  | incoming  // Nobody has started it, so it isn't at any stage yet.
  | waiting(Stage)
  | claimed(Stage, worker: Text)
  | passed
  | missing  // Its order lists it, but its folder is in lost/, or someone has taken it away.

pub fn Place.is_at(self, stage: Stage) -> Bool {
  match self {
    :waiting(at) | :claimed(at, _) => at == stage
    :incoming | :passed | :missing => false
  }
}

pub fn Place.is_claimed_by(self, worker: Str) -> Bool {
  self is :claimed(_, holder) and holder == worker
}

// Whether the image has reserved a place at `stage`, to go on to when its worker has finished.
pub fn Place.is_bound_for(self, stage: Stage) -> Bool {
  self is :claimed(at, _) and at.following == stage
}

// Whether the image has reserved a place at `stage` in case its inspector sends it there.
pub fn Place.has_way_back_to(self, stage: Stage) -> Bool {
  self is :claimed(:inspection, _) and stage.takes_rejects
}

pub fn Place.reserves(self, stage: Stage) -> Bool {
  @is_bound_for(stage) or @has_way_back_to(stage)
}

// The short loop is the one that an image goes round when it's sent back to retouching.
pub fn Place.is_in_short_loop(self) -> Bool {
  @is_bound_for(:retouching) or @is_at(:retouching) or @is_at(:inspection)
}

pub fn Place.is_in_long_loop(self) -> Bool { @is_at(:outlining) or @is_in_short_loop() }
