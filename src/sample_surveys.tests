// Items and surveys as the command reads them, for main.tests.
import json
import ./samples

// `more` is any further fields, each after a comma.
pub fn box(name: Str, length: Int, depth: Int, height: Int, more: Str = "") -> Text {
  "\{\"name\": \"{name}\", \"length\": {length}, \"depth\": {depth}, \"height\": {height}{more}}"
}

pub fn drawn(name: Str, outline: Str, height: Int) -> Text {
  "\{\"name\": \"{name}\", \"outline\": [{outline}], \"height\": {height}}"
}

pub fn mattress(name: Str, more: Str = "") -> Text { box(name, 2000, 1500, 250, more) }

pub fn cabinet(depth: Int, height: Int) -> Text {
  `{"name": "cabinet", "length": 2000, "starts_on_side": true, `
    + "\"depth\": {depth}, \"height\": {height}}"
}

pub fn chairs_and_chests() -> List<Text> {
  [
    box("dining chair", 450, 520, 950),
    box("carver chair", 450, 520, 950),
    box("chest", 600, 400, 500),
    box("spare chair", 450, 520, 950),
    box("toy chest", 600, 400, 500),
  ]
}

pub const hall = """
  \{
    "ceiling": 2400,
    "walls": [[[0, 0], [4000, 0], [4000, 4000], [3000, 4000], [3000, 1000], [0, 1000], [0, 0]]],
    "corridor_centers": [[3500, 500]],
    "start": \{"x": 1000, "y": 500},
    "destination": [[3000, 2000], [4000, 2000], [4000, 4000], [3000, 4000]],
    "items": [\{"name": "chest", "length": 600, "depth": 400, "height": 500}]
  }
  """

// The hall, with a low ceiling across its corridor.
pub fn hall_with_hatch(height: Int) -> Text {
  area = "[[2000, 0], [2100, 0], [2100, 1000], [2000, 1000]]"
  hatch = "\"low_ceilings\": [\{\"height\": {height}, \"area\": {area}}], "
  hall.replace(`"start"`, hatch + `"start"`)
}

pub fn hall_with_first(item: Str) -> Text { hall.replace(`"items": [`, `"items": [` + item + ", ") }

// The hall's mirror image, with a low ceiling over some area.
pub fn right_hand_hall(height: Int, area: Str, items: [Text]) -> Text {
  """
    \{
      "ceiling": 2400,
      "walls": [[[0, 0], [4000, 0], [4000, -4000], [3000, -4000], [3000, -1000], [0, -1000], [0, 0]]],
      "low_ceilings": [\{"height": {height}, "area": [{area}]}],
      "corridor_centers": [[3500, -500]],
      "start": \{"x": 1000, "y": -500},
      "destination": [[3000, -4000], [4000, -4000], [4000, -2000], [3000, -2000]],
      "items": [{items.join(", ")}]
    }
    """
}

pub const open_floor = """
  \{
    "ceiling": 2400,
    "walls": [],
    "start": \{"x": 0, "y": 0, "angle": -22.5},
    "destination": [[-1000, -1000], [1000, -1000], [1000, 1000], [-1000, 1000]],
    "items": [\{"name": "chest", "length": 600, "depth": 400, "height": 500}]
  }
  """

pub const close_fit = """
  \{
    "ceiling": 2400,
    "walls": [[[0, 0], [6000, 0], [6000, 602], [0, 602], [0, 0]]],
    "start": \{"x": 1000, "y": 301},
    "destination": [[4000, 0], [6000, 0], [6000, 602], [4000, 602]],
    "items": [\{"name": "crate", "length": 800, "depth": 601, "height": 700, "upright": true}]
  }
  """

// A stand that's 600 deep has a door of 604 to pass, into a room with an alcove of 620.
pub fn by_an_alcove(destination: Str) -> Text {
  """
    \{
      "ceiling": 2400,
      "walls": [[[0, -2000], [4000, -2000], [4000, -1500], [4100, -1500], [4100, -2000],
        [8000, -2000], [8000, -310], [8900, -310], [8900, 310], [8000, 310], [8000, 2000],
        [4100, 2000], [4100, -896], [4000, -896], [4000, 2000], [0, 2000], [0, -2000]]],
      "start": \{"x": 1500, "y": 0},
      "destination": [{destination}],
      "items": [{box("stand", 700, 600, 400, `, "never_on": ["end"]`)}]
    }
    """
}

// A closet that's all destination, so an item that starts on its side only has to be rolled flat.
pub fn closet(ceiling: Int, items: [Text]) -> Text {
  corners = "[0, 0], [3000, 0], [3000, 1200], [0, 1200]"
  """
    \{
      "ceiling": {ceiling},
      "walls": [[{corners}, [0, 0]]],
      "start": \{"x": 1500, "y": 600},
      "destination": [{corners}],
      "items": [{items.join(", ")}]
    }
    """
}

pub const landing = """
  \{
    "ceiling": 2400,
    "walls": [[[0, 0], [4000, 0], [4000, -1500], [8000, -1500], [8000, 2500], [4000, 2500],
      [4000, 1000], [0, 1000], [0, 0]]],
    "start": \{"x": 1500, "y": 500},
    "destination": [[4000, -1500], [8000, -1500], [8000, 2500], [4000, 2500]],
    "items": [
      \{"name": "flat", "length": 2000, "depth": 1500, "height": 250, "starts_on_side": false},
      \{"name": "on its side", "length": 2000, "depth": 1500, "height": 250, "starts_on_side": true},
      \{"name": "chest", "length": 600, "depth": 400, "height": 500, "never_on": ["end", "side"]}
    ]
  }
  """

const two_doors: [u8] = embed "../examples/mattresses.json"
const example_flat: [u8] = embed "../examples/flat.json"

fn with_items(plan: Str, items: [Text]) -> Text {
  plan.cut_text(`"items"`).0 + `"items": [` + items.join(", ") + "]}"
}

pub fn on_landing(items: [Text]) -> Text { with_items(landing, items) }

pub fn behind_two_doors(items: [Text]) -> Text { with_items(two_doors.utf8_lossy(), items) }

pub fn in_example_flat(items: [Text]) -> Text { with_items(example_flat.utf8_lossy(), items) }

// A corridor that's 800 wide leads to a spot of 1520 by 780.
pub fn for_a_spot(y: Int, items: [Text]) -> Text {
  with_items(json.encode(samples.marked_spot(800, 1500, 760, margin: 10, y: y)), items)
}

// An item that's 600 deep starts in a recess with 15 mm on each side, a large room from the door.
pub fn from_a_recess(door: Int, items: [Text]) -> Text {
  plan = samples.recess(15, 650, door, door / 2 - 1500, across: 3700, thick: 100, beyond: 4000)
  with_items(json.encode(plan), items)
}
