const sample = """
  \{
    "ceiling": 2400,
    "walls": [[[0, 0], [4000, 0], [4000, 3000]], [[0, 1000], [3000, 1000]]],
    "low_ceilings": [\{"height": 2000, "area": [[10, 0], [20, 0], [20, 1000], [10, 0]]}],
    "corridor_centers": [[3500, 500]],
    "start": \{"x": 1000, "y": 500, "angle": 22.5},
    "destination": [[3000, 2000], [4000, 2000], [4000, 3000], [3000, 3000]],
    "items": [
      \{"name": "piano", "length": 1500, "depth": 600, "height": 1200, "upright": true},
      \{"name": "desk", "outline": [[0, 0], [900, 0], [0, 501]], "height": 700}
    ]
  }
  """

test "a survey is read" {
  read = parse(sample)
  expect read.wall_segments().size == 3
  expect read.start.angle.units == 225
  expect polygon(read.low_ceilings[0].area).corners.size == 3
  expect read.items.map(item => item.upright) == [true, false]
  expect read.items[0].footprint() == Polygon.rectangle(1500.0, 600.0)
  expect read.items[1].footprint().corners[0] == vec2(-450.0, -250.5)
}

fn complaint(right: Str, wrong: Str) -> Text {
  _ = parse(sample.replace(right, wrong)) catch e { return "{e}" }
  "accepted"
}

test "a mistake in a survey is refused, with its place" {
  expect complaint("upright", "uprigth").contains("uprigth")
  expect complaint(`"depth": 600, `, "").contains("either a length and a depth, or an outline")
  expect complaint(`"desk",`, `"desk", "length": 5, "depth": 5,`).contains("items[1]")
  expect complaint("1500", "0").contains("items[0].length")
  expect complaint("[0, 501]", "[450, 0]").contains("items[1].outline")
  expect complaint("[[0, 1000], ", "[").contains("walls[1]")
  expect complaint("[3500, 500]", "[1000001, 500]").contains("corridor_centers[0]")
  expect complaint("2400", "1999").contains("higher than the ceiling")
  expect complaint("22.5", "22.55").contains("start.angle")
  expect complaint("piano", `pi\nano`).contains("items[0].name")
}

test "never_on lists the side, the end, both or neither, and upright rules out both" {
  (listed, side, end) = each([
    (`[]`, true, true),
    (`["side"]`, false, true),
    (`["end", "end"]`, true, false),
    (`["end", "side"]`, false, false),
  ])
  read = parse(sample.replace(`"name"`, `"never_on": ` + listed + `, "name"`))
  expect Face.all.map(face => read.items[0].may_go_on(face)) == [false, false]
  expect Face.all.map(face => read.items[1].may_go_on(face)) == [side, end]
}

test "anything else in never_on is refused" {
  listed = each(
    `["back"]`,
    `["side", "Side"]`,
    `[""]`,
    `"side"`,
    `[0]`,
    `[{"side": []}]`,
    `[{"side": null}]`,
    `null`,
  )
  expect complaint(`"desk"`, `"desk", "never_on": ` + listed).contains("items[1].never_on")
}

test "an item can't start on its side if it mustn't be on it" {
  expect complaint(`"desk"`, `"desk", "starts_on_side": true, "never_on": ["end"]`) == "accepted"
  expect complaint(`"piano"`, `"piano", "starts_on_side": false`) == "accepted"
  expect complaint(`"piano"`, `"piano", "starts_on_side": true`).contains("starts_on_side")
  expect complaint(`"desk"`, `"desk", "starts_on_side": true, "never_on": ["side"]`)
    .contains("starts_on_side")
}
