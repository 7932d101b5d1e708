// Entries as the command prints them, for main.tests.

pub const both_found = "  Old module: route found\n  New search: route found\n"

pub const not_asked = "  Old module: no route found (it only carries items flat)\n"

pub fn no_route(name: Str, reason: Str = "") -> Text {
  "{name}\n  Old module: no route found\n  New search: no route found{reason}\n"
}

// The entry, with --brief, of an item that only the search has a route for.
pub fn carried(name: Str, way: Str) -> Text {
  "{name}\n  Old module: no route found\n  New search: route found\n  Carried: {way}\n"
}

pub fn carried_flat(name: Str) -> Text { "{name}\n{both_found}  Carried: flat\n" }

// The chest in the hall.
pub const chest_report = """
  chest
    Old module: route found
    New search: route found
    Start at (1000, 500) pointing at 0°
    1. Slide it 2500 mm to (3500, 500)
    2. Turn it 90° left on the spot, to point at 90°
    3. Slide it 2500 mm to (3500, 3000)
    Tightest clearance: 139 mm, in step 2
    Least headroom: 1900 mm, at the start

  """

// An item on the landing.
pub fn slid(name: Str, clearance: Int, headroom: Int) -> Text {
  """
    {name}
    {both_found}  Start at (1500, 500) pointing at 0°
      1. Slide it 4500 mm to (6000, 500)
      Tightest clearance: {clearance} mm, at the start
      Least headroom: {headroom} mm, at the start

    """
}

// An item in the closet.
pub fn rolled_flat(name: Str, clearance: Str, headroom: Str) -> Text {
  """
    {name}
    {not_asked}  New search: route found
      Start at (1500, 600) pointing at 0°, on its side
      1. Roll it back flat, keeping its middle over (1500, 600)
      Tightest clearance: {clearance} mm, in step 1
      Least headroom: {headroom} mm, in step 1

    """
}

pub const brief_landing_report = """
  flat
    Old module: no route found
    New search: no route found (it touches a wall at the start)

  on its side
    Old module: no route found (it only carries items flat)
    New search: route found
    Carried: on its side

  chest
    Old module: route found
    New search: route found
    Carried: flat

  """
