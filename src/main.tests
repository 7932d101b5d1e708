// These tests run the real main on a simulated machine.
import sim
import server/scenarios { CommandResult, run_command, write_file }
import ./old_module { OldModule, Stop }
import ./sample_entries {
  both_found, brief_landing_report, carried, carried_flat, chest_report, no_route, not_asked,
  rolled_flat, slid,
}
import ./sample_surveys {
  behind_two_doors, box, by_an_alcove, cabinet, chairs_and_chests, close_fit, closet, drawn,
  for_a_spot, from_a_recess, hall, hall_with_first, hall_with_hatch, in_example_flat, landing,
  mattress, on_landing, open_floor, right_hand_hall,
}

fn with_tool(scene: fn()) {
  scenarios.run(main, autostart: false, files: [("hall.json", hall)], scene)
}

// A crash in the C code reaches the program as a panic. Each operation crashes for the boxes whose
// lengths it lists. Only the search calls the collision test.
type Crashing { in_collision_test: List<Int> = [], in_planner: List<Int> = [] }

fn crash_for(lengths: [Int], outline: [F64]) {
  if lengths.any(length => F64(length) == -2.0 * outline[0]) { panic("crashed") }
}

Crashing is OldModule {
  fn outline_gaps(self, outline: [F64], walls: [F64], poses: [F64]) -> List<F64> {
    crash_for(@in_collision_test, outline)
    OldModule.outline_gaps(outline, walls, poses)
  }

  fn pivot_route(
    self,
    outline: [F64],
    walls: [F64],
    centers: [F64],
    start: Stop,
    destination: [F64],
  ) -> List<Stop> {
    crash_for(@in_planner, outline)
    OldModule.pivot_route(outline, walls, centers, start, destination)
  }
}

// ---- Reading a survey ----

test "a survey comes from a file or from standard input" with scenarios {
  with_tool(() => {
    expect run_command("hall.json") == CommandResult { stdout: chest_report }
    expect run_command("-", input: hall) == CommandResult { stdout: chest_report }
  })
}

test "a survey that can't be used ends the command with 2" with scenarios {
  with_tool(() => {
    expect run_command("x")
      == CommandResult { exit_code: 2, stderr: "sofa-fit: \"x\": no such file or folder\n" }
    expect run_command("-", input: hall.replace("600", "-600")) == CommandResult {
      exit_code: 2,
      stderr: "sofa-fit: -: \"items[0].length\": must be 1 to 1000000\n",
    }
  })
}

test "a bad never_on or starts_on_side ends the command with 2, and is named" with scenarios {
  (fields, named) = each([
    (`"upright": true, "starts_on_side": true`, "starts_on_side"),
    (`"never_on": ["side"], "starts_on_side": true`, "starts_on_side"),
    (`"never_on": ["back"]`, "never_on"),
  ])
  with_tool(() => {
    run = run_command("-", input: hall.replace(`"name"`, fields + `, "name"`))
    expect run.exit_code == 2 and run.stdout == "" and run.stderr.contains(named)
  })
}

test "a destination that crosses itself ends the command with 2, and is named" with scenarios {
  bow_tie = on_landing([box("chest", 600, 400, 500)]).replace(
    "[8000, -1500], [8000, 2500], [4000, 2500]]",
    "[8000, 2500], [8000, -1500], [4000, 2500]]",
  )
  with_tool(() => {
    run = run_command("-", input: bow_tie)
    expect run.exit_code == 2 and run.stdout == "" and run.stderr.contains("destination")
  })
}

// ---- What an entry says ----

test "an entry gives a right turn, and the step that passes under a lintel" with scenarios {
  lintel = "[3000, -1600], [4000, -1600], [4000, -1500], [3000, -1500]"
  entry = """
    chest
    {both_found}  Start at (1000, -500) pointing at 0°
      1. Slide it 2500 mm to (3500, -500)
      2. Turn it 90° right on the spot, to point at 270°
      3. Slide it 2500 mm to (3500, -3000)
      Tightest clearance: 139 mm, in step 2
      Least headroom: 1481 mm, in step 3

    """
  with_tool(() => {
    write_file("hall.json", right_hand_hall(1981, lintel, [box("chest", 600, 400, 500)]))
    expect run_command("hall.json") == CommandResult { stdout: entry }
  })
}

test "an item that starts in a destination with no walls has no steps, and nothing in its way"
    with scenarios {
  entry = """
    chest
    {both_found}  Start at (0, 0) pointing at 337.5°
      Tightest clearance: nothing is in the way
      Least headroom: 1900 mm, at the start

    """
  with_tool(() => {
    expect run_command("-", input: open_floor) == CommandResult { stdout: entry }
  })
}

test "half a millimeter of clearance is printed as under 1 mm" with scenarios {
  entry = """
    crate
    {both_found}  Start at (1000, 301) pointing at 0°
      1. Slide it 4000 mm to (5000, 301)
      Tightest clearance: under 1 mm, at the start
      Least headroom: 1700 mm, at the start

    """
  with_tool(() => {
    expect run_command("-", input: close_fit) == CommandResult { stdout: entry }
  })
}

test "the old module's route is called unsafe if it ignores a low ceiling" with scenarios {
  with_tool(() => {
    expect run_command("-", input: hall_with_hatch(400)) == CommandResult {
      exit_code: 1,
      stdout: "chest\n  Old module: unsafe route (it touches a ceiling in step 1)\n"
        + "  New search: no route found\n",
    }
  })
}

test "--brief says how each item is carried, in place of its steps" with scenarios {
  with_tool(() => {
    expect run_command("--brief -", input: landing)
      == CommandResult { exit_code: 1, stdout: brief_landing_report }
  })
}

test "the printed clearance still counts a tight start" with scenarios {
  set_time_limit(120s)
  with_tool(() => {
    run = run_command("-", input: from_a_recess(604, [box("box", 700, 600, 400)]))
    expect run.stdout.contains("Tightest clearance: 15 mm, at the start")
  })
}

// ---- How an item is carried ----

test "an item goes on its side under a ceiling that's too low for it flat" with scenarios {
  with_tool(() => {
    run = run_command("-", input: hall_with_hatch(450))
    expect run.exit_code == 0 and run.stdout.contains("Old module: unsafe route")
    expect run.stdout.count("Roll it") == 2 and run.stdout.contains("Least headroom: 50 mm")
  })
}

test "a millimeter is enough to pass under a ceiling, flat or on its side" with scenarios {
  hatch = "[2000, -1000], [2100, -1000], [2100, 0], [2000, 0]"
  items = [
    box("chest", 600, 400, 500),
    box("slim chest", 600, 399, 500),
    box("low chest", 600, 400, 399),
  ]
  unsafe = "  Old module: unsafe route (it touches a ceiling in step 1)\n"
  entries: List<Text> = [
    "chest\n{unsafe}  New search: no route found\n",
    "slim chest\n{unsafe}  New search: route found\n  Carried: on its side\n",
    carried_flat("low chest"),
  ]
  with_tool(() => {
    expect run_command("--brief -", input: right_hand_hall(400, hatch, items))
      == CommandResult { exit_code: 1, stdout: entries.join("\n") }
  })
}

test "an item that starts on its side in the destination is just rolled flat" with scenarios {
  desk = `{"name": "corner desk", "height": 600, "starts_on_side": true, "outline": `
    + `[[0, 0], [2000, 0], [2000, 300], [300, 300], [300, 800], [0, 800]]}`
  with_tool(() => {
    expect run_command("-", input: closet(2400, [cabinet(800, 600), desk])) == CommandResult {
      stdout: rolled_flat("cabinet", "100", "1400")
        + "\n"
        + rolled_flat("corner desk", "100", "1400"),
    }
  })
}

test "rolling flat needs a ceiling above the diagonal" with scenarios {
  items = [cabinet(800, 600), cabinet(801, 600), cabinet(802, 600), cabinet(1001, 100)]
  reports: List<Text> = [
    rolled_flat("cabinet", "100", "1"),
    rolled_flat("cabinet", "99", "under 1"),
    "cabinet\n{not_asked}  New search: no route found\n",
    "cabinet\n{not_asked}  New search: no route found (it touches a ceiling at the start)\n",
  ]
  with_tool(() => {
    expect run_command("-", input: closet(1001, items))
      == CommandResult { exit_code: 1, stdout: reports.join("\n") }
  })
}

test "a chest isn't stood on end for a destination that it barely fits" with scenarios {
  set_time_limit(120s)
  chest = box("chest", 1500, 760, 400)
  one_slide = """
    chest
    {both_found}  Start at (-2000, 0) pointing at 0°
      1. Slide it 12000 mm to (10000, 0)
      Tightest clearance: 20 mm, in step 1
      Least headroom: 2000 mm, at the start

    """
  never_on_end = box("never on end", 1500, 760, 400, `, "never_on": ["end"]`)
  with_tool(() => {
    expect run_command("-", input: for_a_spot(0, [chest])) == CommandResult { stdout: one_slide }

    // The old module can't reach a spot that isn't in line with the corridor.
    expect run_command("--brief -", input: for_a_spot(1000, [chest, never_on_end]))
      == CommandResult { stdout: carried("chest", "flat") + "\n" + carried("never on end", "flat") }
  })
}

test "marking an item upright doesn't cost it room" with scenarios {
  set_time_limit(120s)
  (length, depth) = each([(1818, 450), (1628, 550)])
  marks = each("", `, "upright": true`, `, "never_on": ["side", "end"]`)
  surveyed = in_example_flat([box("piano", length, depth, 1250, marks)])
  with_tool(() => {
    run = run_command("-", input: surveyed)
    expect run.exit_code == 0 and not run.stdout.contains("keeping its middle")
    expect run.stdout.cut_text("Tightest clearance: ").1?.cut(' ').0.to_int() is some(clearance)
      and clearance >= 16
  })
}

test "a tight start doesn't get an item squeezed through a door" with scenarios {
  set_time_limit(120s)
  (door, marks, way) = each([
    (604, `, "never_on": ["end"]`, "on its side"),
    (604, "", "on its side"),
    (604, `, "never_on": ["side"]`, "on end"),
    (604, `, "upright": true`, "flat"),
    (700, "", "flat"),
    (700, `, "never_on": ["end"]`, "flat"),
  ])
  with_tool(() => {
    expect run_command("--brief -", input: from_a_recess(door, [box("box", 700, 600, 400, marks)]))
      == CommandResult { stdout: carried("box", way) }
  })
}

test "a tight end isn't excused, so only a stand that's bound for the whole room is rolled"
    with scenarios {
  set_time_limit(120s)
  (destination, way) = each([
    ("[8000, -310], [8900, -310], [8900, 310], [8000, 310]", "flat"),
    ("[4100, -2000], [8000, -2000], [8000, 2000], [4100, 2000]", "on its side"),
  ])
  with_tool(() => {
    expect run_command("--brief -", input: by_an_alcove(destination))
      == CommandResult { stdout: carried("stand", way) }
  })
}

// ---- --skip-repeats ----

test "--skip-repeats names the first item of a size, and numbers count repeats" with scenarios {
  entries: List<Text> = [
    slid("dining chair", 240, 1450),
    "carver chair\n  Same as item 1 (dining chair): route found\n",
    slid("chest", 300, 1900),
    "spare chair\n  Same as item 1 (dining chair): route found\n",
    "toy chest\n  Same as item 3 (chest): route found\n",
  ]
  with_tool(() => {
    expect run_command("--skip-repeats -", input: on_landing(chairs_and_chests()))
      == CommandResult { stdout: entries.join("\n") }
  })
}

test "without --skip-repeats, a repeat is printed in full" with scenarios {
  entries: List<Text> = [
    slid("dining chair", 240, 1450),
    slid("carver chair", 240, 1450),
    slid("chest", 300, 1900),
  ]
  with_tool(() => {
    expect run_command("-", input: on_landing(chairs_and_chests()[..3]))
      == CommandResult { stdout: entries.join("\n") }
  })
}

test "a millimeter makes another size, and so does swapping length and depth" with scenarios {
  items = [
    box("box", 600, 400, 500),
    box("box", 601, 400, 500),
    box("box", 600, 401, 500),
    box("box", 600, 400, 501),
    box("box", 400, 600, 500),
    box("box", 600, 400, 501),
  ]
  with_tool(() => {
    expect run_command("--skip-repeats --brief -", input: on_landing(items)) == CommandResult {
      stdout: (carried_flat("box") + "\n").repeat(5) + "box\n  Same as item 4 (box): route found\n",
    }
  })
}

test "an outline only matches one that's listed point for point alike" with scenarios {
  rest = "[1200, 0], [1200, 300], [400, 300], [400, 600], [0, 600]"
  items = [
    drawn("desk", "[0, 0], {rest}", 700),
    drawn("mirrored desk", "[1200, 0], [0, 0], [0, 300], [800, 300], [800, 600], [1200, 600]", 700),
    box("table", 1200, 600, 700),
    drawn("drawn table", "[0, 0], [1200, 0], [1200, 600], [0, 600]", 700),
    drawn("desk, from another corner", "{rest}, [0, 0]", 700),
    drawn("higher desk", "[0, 0], {rest}", 701),
    drawn("closed desk", "[0, 0], {rest}, [0, 0]", 700),
    drawn("second desk", "[0, 0], {rest}", 700),
  ]
  originals = items[..7].map(item => carried_flat(item.split('"').list()[3]))
  with_tool(() => {
    expect run_command("--brief --skip-repeats -", input: on_landing(items)) == CommandResult {
      stdout: originals.join("\n") + "\nsecond desk\n  Same as item 1 (desk): route found\n",
    }
  })
}

test "a repeat of an item with no route has none, and isn't given the reason" with scenarios {
  items = [
    box("mattress", 2000, 1500, 250),
    box("chest", 600, 400, 500),
    box("guest mattress", 2000, 1500, 250),
  ]
  entries: List<Text> = [
    "mattress\n  Old module: no route found\n"
      + "  New search: no route found (it touches a wall at the start)\n",
    slid("chest", 300, 1900),
    "guest mattress\n  Same as item 1 (mattress): no route found\n",
  ]
  with_tool(() => {
    expect run_command("--skip-repeats -", input: on_landing(items))
      == CommandResult { exit_code: 1, stdout: entries.join("\n") }
  })
}

test "a repeat that may go on its side isn't turned down like one that mayn't" with scenarios {
  set_time_limit(120s)
  items = [
    mattress("foam mattress", `, "never_on": ["side"]`),
    mattress("sprung mattress"),
    mattress("guest mattress", `, "never_on": ["end"]`),
    mattress("second foam mattress", `, "never_on": ["side", "side"]`),
    mattress("water bed", `, "upright": true`),
    mattress("second water bed", `, "never_on": ["end", "side"]`),
  ]
  entries: List<Text> = [
    no_route("foam mattress"),
    carried("sprung mattress", "on its side"),
    "guest mattress\n  Same as item 2 (sprung mattress): route found\n",
    "second foam mattress\n  Same as item 1 (foam mattress): no route found\n",
    no_route("water bed"),
    "second water bed\n  Same as item 5 (water bed): no route found\n",
  ]
  with_tool(() => {
    expect run_command("--skip-repeats --brief -", input: behind_two_doors(items))
      == CommandResult { exit_code: 1, stdout: entries.join("\n") }
  })
}

test "a repeat that starts on its side isn't turned down like one that's stuck flat"
    with scenarios {
  items = [
    mattress("flat"),
    mattress("on its side", `, "starts_on_side": true`),
    mattress("on its side again", `, "starts_on_side": true`),
    mattress("flat again", `, "starts_on_side": false, "never_on": []`),
    mattress("flat, never on end", `, "never_on": ["end"]`),
    box("chest", 600, 400, 500, `, "upright": true`),
    box("toy chest", 600, 400, 500),
  ]
  entries: List<Text> = [
    no_route("flat", " (it touches a wall at the start)"),
    "on its side\n{not_asked}  New search: route found\n  Carried: on its side\n",
    "on its side again\n  Same as item 2 (on its side): route found\n",
    "flat again\n  Same as item 1 (flat): no route found\n",
    no_route("flat, never on end", " (it touches a wall at the start)"),
    carried_flat("chest"),
    "toy chest\n  Same as item 6 (chest): route found\n",
  ]
  with_tool(() => {
    expect run_command("--skip-repeats --brief -", input: on_landing(items))
      == CommandResult { exit_code: 1, stdout: entries.join("\n") }
  })
}

test "a mistake in a repeat is refused as it is without --skip-repeats" with scenarios {
  items = [box("chest", 600, 400, 500), box("toy chest", 600, 400, 500, `, "color": "red"`)]
  with_tool(() => {
    run = run_command("--skip-repeats -", input: on_landing(items))
    expect run.exit_code == 2 and run.stdout == "" and run.stderr.contains("items[1]")
    expect run == run_command("-", input: on_landing(items))
  })
}

// ---- When a version breaks down ----

test "a search that panics loses neither the old module's route nor the later items"
    with OldModule = Crashing { in_collision_test: [1400, 600] }, scenarios {
  sim.allow_panics(2)
  with_tool(() => {
    run = run_command("-", input: hall_with_first(box("bench", 1400, 400, 500)))
    expect run.exit_code == 1
    expect run.stdout
      == "bench\n  Old module: no route found\n"
        + "  New search: no route found (the search broke down, so there may well be one)\n\n"
        + chest_report
  })
}

test "a crash in the old planner loses neither the search's route nor the later items"
    with OldModule = Crashing { in_planner: [300, 600] }, scenarios {
  sim.allow_panics(2)
  with_tool(() => {
    run = run_command("-", input: hall_with_first(box("stool", 300, 300, 500)))
    expect run.exit_code == 0
    expect run.stdout.count("New search: route found") == 2
    expect run.stdout.count("Old module: no route found (it broke down)") == 2
  })
}

test "wherever the C code crashes, each item has a route unless both versions broke down on it"
    with scenarios {
  sim.allow_panics(4)
  choices: List<List<Int>> = [[], [300], [600], [300, 600]]
  (in_collision_test, in_planner) = (each(choices), each(choices))
  with OldModule = Crashing { in_collision_test, in_planner } {
    with_tool(() => {
      run = run_command("-", input: hall_with_first(box("stool", 300, 300, 500)))
      routes = [300, 600].map(size => not (in_collision_test.has(size) and in_planner.has(size)))
      expect run.stdout.split_text("\n\n").map(text => text.contains("search: route")) == routes
      expect run.exit_code == if routes.has(false) { 1 } else { 0 }
    })
  }
}

// The crate has only 10 mm, so every way is tried. It's 980 long once it's on end from its side.
test "a crash while rolling is tried doesn't lose the route that needs no roll"
    with OldModule = Crashing { in_collision_test: [980], in_planner: [700] }, scenarios {
  sim.allow_panics(2)
  crate = hall.replace(`600, "depth": 400, "height": 500`, `700, "depth": 980, "height": 990`)
  with_tool(() => {
    run = run_command("-", input: crate)
    expect run.exit_code == 0 and run.stdout.contains("New search: route found")
  })
}
