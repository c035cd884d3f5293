import ./samples { line_with }

test "there's no bottleneck while nothing is waiting" {
  expect bottleneck(line_with([:passed, :claimed(:retouching, "rafi")])) is none
}

test "a long queue isn't the bottleneck if the next stage has no room for it" {
  line = line_with([:incoming, :incoming, :incoming, :waiting(:retouching), :waiting(:retouching)])
  expect bottleneck(line) == :retouching
}

test "otherwise the longest queue is, and the later one of a tie" {
  expect bottleneck(line_with([:incoming, :incoming, :waiting(:inspection)])) == :outlining
  expect bottleneck(line_with([:incoming, :waiting(:inspection)])) == :inspection
}

test "a stage that's full of reservations isn't blamed for them" {
  line = line_with([:incoming, :claimed(:outlining, "asha"), :claimed(:outlining, "nila")])
  expect bottleneck(line) == :outlining
}

test "a line that's full to the end is waiting for its inspector" {
  line = line_with([
    :claimed(:inspection, "mita"),
    :waiting(:inspection),
    :waiting(:retouching),
    :waiting(:retouching),
    :incoming,
  ])

  expect render(line) == """
    STAGE       LOAD  WAITING  CLAIMED  RESERVED  REWORK  SPARE
    outlining   1/3   0        0        1         0       1
    retouching  3/3   2        0        1         0       1
    inspection  2/2   1        1        0         0       0

    Bottleneck: inspection, with 1 waiting and 1 claimed

    WORKER  STAGE       IMAGE   PHOTO
    mita    inspection  acme.1  1.jpg

    ORDER  PASSED  STATUS
    acme   0/5     in progress

    """
}
