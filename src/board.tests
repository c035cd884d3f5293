import ./samples { line_with }
import ./stages { Limits, Place }

test "there's no bottleneck while nothing is waiting" {
  expect bottleneck(line_with([:passed, :claimed(:retouching, "rafi")])) is none
}

test "a long queue isn't the bottleneck if the next stage has no room for it" {
  line = line_with([:incoming, :incoming, :incoming, :waiting(:retouching), :waiting(:retouching)])
  expect bottleneck(line) == :retouching
}

test "otherwise the longest queue is, and the later one of a tie" {
  expect bottleneck(line_with([:incoming, :incoming, :waiting(:inspection)])) == :outlining
  expect bottleneck(line_with([:incoming, :waiting(:inspection)])) == :inspection
}

test "a stage that's full of reservations isn't blamed for them" {
  line = line_with([:incoming, :claimed(:outlining, "asha"), :claimed(:outlining, "nila")])
  expect bottleneck(line) == :outlining
}

test "a line that's full to the end is waiting for its inspector" {
  line = line_with([
    :claimed(:inspection, "mita"),
    :waiting(:inspection),
    :waiting(:retouching),
    :waiting(:retouching),
    :incoming,
  ])

  expect render(line, Moment.epoch()) == """
    STAGE       LOAD  WAITING  CLAIMED  RESERVED  REWORK  SPARE
    outlining   1/3   0        0        1         0       1
    retouching  3/3   2        0        1         0       1
    inspection  2/2   1        1        0         0       0

    Bottleneck: inspection, with 1 waiting and 1 claimed

    WORKER  STAGE       IMAGE   PHOTO
    mita    inspection  acme.1  1.jpg

    ORDER  PASSED  STATUS
    acme   0/5     in progress

    """
}

// The choice of bottleneck is proved. This checks what's printed, from a count of each place.
test "the board shows the counts of every line of four images" {
  places: List<Place> = [
    :incoming,
    :waiting(:outlining),
    :claimed(:outlining, "asha"),
    :waiting(:retouching),
    :claimed(:retouching, "rafi"),
    :waiting(:inspection),
    :claimed(:inspection, "mita"),
  ]

  roomy = Limits { outlining: 5, retouching: 6, inspection: 4, spare: 2 }
  for code in 0..7.pow(4) {
    chosen = List.filled_by(4, digit => places[code / 7.pow(digit) % 7])
    counts = places.map(place => chosen.count(each_place => each_place == place))
    [unstarted, to_outline, outlining, to_retouch, retouching, to_inspect, inspecting] =
      counts else panic("there are seven places")

    line = line_with(chosen, roomy)
    rows = render(line, Moment.epoch()).lines().map(row => row.words().list().join(" "))
    expect rows[1..4] == [
      "outlining {to_outline + outlining + inspecting}/5 {to_outline} {outlining} {inspecting} 0 2",
      "retouching {to_retouch + retouching + outlining + inspecting}/6 {to_retouch} {retouching} {outlining + inspecting} 0 2",
      "inspection {to_inspect + inspecting + retouching}/4 {to_inspect} {inspecting} {retouching} 0 0",
    ]

    expect rows[5] == match bottleneck(line) {
      some(:outlining) =>
        "Bottleneck: outlining, with {unstarted + to_outline} waiting and {outlining} claimed"
      some(:retouching) =>
        "Bottleneck: retouching, with {to_retouch} waiting and {retouching} claimed"
      some(:inspection) =>
        "Bottleneck: inspection, with {to_inspect} waiting and {inspecting} claimed"
      none => "Bottleneck: none"
    }
  }
}

test "rework is counted at the stage where it is" {
  var line = line_with([:claimed(:inspection, "mita"), :waiting(:retouching)])
  _ = line.hand_over("mita", :rejected(:retouching))
  if each(false, true) { _ = line.claim_next(:retouching, "rafi") }
  expect Stage.all.map(stage => stage_row(line, stage)[5]) == ["0", "1", "0"]
}

const noon = Time.read("2027-01-09T12:00Z") else panic("it's a time")

test "the time left drops the clock's seconds, and the pace is rounded up" {
  (ahead, left, photos_an_hour) = each(
    (130h, "130h00m", "1"),
    (5h + 7m, "5h07m", "2"),
    (5h, "5h00m", "2"),
    (4h + 59m + 1ms, "5h00m", "2"),
    (4h + 59m, "4h59m", "3"),
    (1s, "0h01m", "600"),
    (0s, "0h00m", "-"),
    (-59s, "0h00m", "-"),
    (-1m, "-0h01m", "-"),
    (-90m, "-1h30m", "-"),
  )

  expect due_cells(noon, noon.instant - ahead, 10, false) == [noon.text(), left, photos_an_hour]
}

test "the pace counts missing images, and carries on past an order that's ready" {
  orders: List<(Text, Place)> = [
    ("undated", :incoming),
    ("zara", :missing),
    ("ready", :passed),
    ("acme", :waiting(:inspection)),
  ]

  images = orders.map(((order, place)) => Image { order, number: 1, photo: "a.jpg", place })
  due_times = Map.of(orders[1..], ((order, _)) => (order, noon))
  line = Line.of(samples.small, images, due_times) else panic("one image fits")
  expect order_table(line, noon.instant - 1h) == """
    ORDER    PASSED  DUE                LEFT   PACE  STATUS
    zara     0/1     2027-01-09T12:00Z  1h00m  1     missing zara.1 (a.jpg)
    ready    1/1     2027-01-09T12:00Z  1h00m  -     ready to deliver
    acme     0/1     2027-01-09T12:00Z  1h00m  2     in progress
    undated  0/1     -                  -      -     not started

    """
}
