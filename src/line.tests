import ./samples { line_with }

fn Line.loads(self) -> List<Int> { Stage.all.map(stage => @load(stage)) }

test "an image holds its next place from the time that it's claimed" {
  var line = line_with([:incoming])
  expect line.loads() == [0, 0, 0]

  _ = line.claim_next(:outlining, "asha")
  expect line.loads() == [1, 1, 0]
  _ = line.hand_over("asha", :finished)
  expect line.loads() == [0, 1, 0]

  _ = line.claim_next(:retouching, "rafi")
  expect line.loads() == [0, 1, 1]
  _ = line.hand_over("rafi", :finished)

  _ = line.claim_next(:inspection, "mita")
  expect line.loads() == [1, 1, 1]
  expect line.hand_over("mita", :passed).to.place == :passed
  expect line.loads() == [0, 0, 0]
}

test "new work can't take a spare place, and a rejected image can" {
  var line =
    line_with([:incoming, :waiting(:retouching), :waiting(:retouching), :waiting(:inspection)])
  expect line.claim_next(:outlining, "asha") fails Refusal.full(:retouching)

  _ = line.claim_next(:inspection, "mita")
  _ = line.hand_over("mita", :rejected(:retouching))
  expect line.loads() == [0, 3, 0]
}

test "a way back that's reserved doesn't use up an ordinary place" {
  var line = line_with([:incoming, :waiting(:retouching), :claimed(:inspection, "mita")])
  _ = line.claim_next(:outlining, "asha")
  expect line.loads() == [2, 3, 1]
}

test "an inspection can't start without a way back" {
  var line = line_with([
    :waiting(:retouching),
    :waiting(:retouching),
    :claimed(:inspection, "mita"),
    :waiting(:inspection),
  ])

  expect line.claim_next(:inspection, "tanvir") fails Refusal.full(:retouching)
}

test "rework goes ahead of older work, at each stage that it comes to" {
  roomy = Limits { outlining: 5, retouching: 5, inspection: 5, spare: 1 }
  var line = line_with(
    [:incoming, :waiting(:retouching), :waiting(:inspection), :claimed(:inspection, "mita")],
    roomy,
  )

  _ = line.hand_over("mita", :rejected(:outlining))
  for stage in Stage.all {
    expect line.claim_next(stage, "asha").from.number == 4
    _ = line.hand_over("asha", if stage is :inspection { :passed } else { :finished })
  }
}

test "an image that's put back is where it was" {
  var line = line_with([:incoming, :waiting(:retouching), :waiting(:inspection)])
  before = copy line.images
  _ = line.claim_next(each(Stage.all), "asha")
  _ = line.hand_over("asha", :put_back)
  expect line.images == before
}

test "a worker holds one image, and can only do their stage's job with it" {
  var line = line_with([:incoming, :claimed(:outlining, "asha"), :claimed(:inspection, "mita")])
  expect line.claim_next(:outlining, "asha") fails Refusal.already_holding(_)
  expect line.claim_next(:retouching, "rafi") fails Refusal.nothing_waiting(:retouching)
  expect line.hand_over("rafi", :finished) fails Refusal.holding_nothing
  expect line.hand_over("asha", :passed) fails Refusal.wrong_stage(:outlining)
  expect line.hand_over("asha", :rejected(:outlining)) fails Refusal.wrong_stage(:outlining)
  expect line.hand_over("mita", :finished) fails Refusal.wrong_stage(:inspection)
  expect line.hand_over("mita", :rejected(:inspection)) fails Refusal.wrong_stage(:inspection)
}

test "rework drains out of a line whose spare places are all in use" {
  var line = line_with([
    :waiting(:retouching),
    :waiting(:retouching),
    :waiting(:inspection),
    :waiting(:inspection),
  ])

  _ = line.claim_next(:inspection, "mita")
  _ = line.hand_over("mita", :rejected(:retouching))
  expect Stage.all.filter(stage => line.can_claim(stage)) == [Stage.retouching]

  expect line.claim_next(:retouching, "rafi").from.number == 3
  _ = line.hand_over("rafi", :finished)
  expect line.can_claim(:inspection)
}

test "images that fit each stage, but could never move, aren't a line" {
  tiny = Limits { outlining: 2, retouching: 2, inspection: 1, spare: 1 }
  jammed = line_with([:waiting(:retouching), :waiting(:retouching), :waiting(:inspection)])
  expect Line.of(tiny, jammed.images) is none
}

test "the largest limits don't overflow" {
  most = Int.max_value()
  var line =
    line_with([:incoming], Limits { outlining: most, retouching: most, inspection: most, spare: 1 })
  _ = line.claim_next(:outlining, "asha")
}

// The prover found this jam in an earlier draft. Only a move by hand can bring it about.
test "an image that has a place at outlining isn't stuck behind one that hasn't" {
  var line = line_with([:incoming, :waiting(:outlining), :waiting(:outlining)])
  expect line.claim_next(:outlining, "asha").from.number == 2
}

test "a line keeps its images, whether or not its stages are full" {
  full = line_with([:waiting(:retouching), :waiting(:retouching), :claimed(:inspection, "mita")])
  expect Line.of(full.limits, full.images)?.images == full.images

  fewer_places = Limits { ..full.limits, retouching: 2 }
  expect Line.of(fewer_places, full.images) is none
}

// The prover found this. A rejected image's folder was taken away, and then put in incoming/.
test "rework that's started again goes ahead of older new photos" {
  var images = copy line_with([:incoming, :incoming]).images
  images[1].is_rework = true
  var line = Line.of(samples.small, images) else panic("nothing is at a stage")
  expect line.claim_next(:outlining, "asha").from.number == 2
}
