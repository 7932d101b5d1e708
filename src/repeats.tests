import ./old_module { OldModule }
import ./samples { bend, item }

// Says which item each one is the same as, or else whether it has a route of its own.
fn entries(plan: Survey, items: [Item]) -> Text {
  var seen = Repeats(), words = List<Text>()
  for one in items {
    entry = seen.enter(plan, one, 10)
    words.push(match entry {
      :same_as(original) => "as {original.number}"
      :full(_) => if entry.has_route() { "route" } else { "none" }
    })
  }

  words.join(", ")
}

fn upright(free: Item) -> Item { Item { ..free, upright: true } }
fn never_on(face: survey.Face, free: Item) -> Item { Item { ..free, never_on: [face] } }
fn started_on_side(free: Item) -> Item { Item { ..free, starts_on_side: true } }

// The chest gets round the bend flat, and the sofa only on end.
fn chest() -> Item { item(800, 400, 500) }
fn sofa() -> Item { item(2000, 700, 600) }

// The chest only gets under this on its side.
fn hatch() -> Survey {
  bend(low_ceilings: [
    survey.LowCeiling { height: 450, area: samples.rectangle(3000, 0, 3100, 1000) },
  ])
}

test "an item isn't sent along a route that uses a side or an end that it mustn't be on" {
  set_time_limit(120s)
  expect entries(bend(), [sofa(), upright(sofa()), upright(sofa()), sofa()])
    == "route, none, as 2, as 1"
  expect entries(bend(), [sofa(), never_on(:end, sofa())]) == "route, none"
  expect entries(hatch(), [chest(), never_on(:side, chest())]) == "route, none"
}

test "an item isn't sent along a route that begins in another stance" {
  (flat, side) = (chest(), started_on_side(chest()))
  expect entries(bend(), [flat, side, side, flat]) == "route, route, as 2, as 1"
  expect entries(bend(), [side, flat, upright(flat)]) == "route, route, as 2"
}

test "what's ruled out makes no difference if the route doesn't use it" {
  expect entries(bend(), [chest(), upright(chest()), never_on(:side, chest())])
    == "route, as 1, as 1"
  expect entries(bend(), [upright(chest()), chest()]) == "route, as 1"
  expect entries(bend(), [sofa(), never_on(:side, sofa())]) == "route, as 1"
  expect entries(hatch(), [chest(), never_on(:end, chest())]) == "route, as 1"
}

test "no route is only passed on to an item with the same marks" {
  set_time_limit(120s)
  expect entries(bend(1000), [sofa(), upright(sofa()), never_on(:end, sofa()), sofa()])
    == "none, none, none, as 1"
  expect entries(bend(1000), [upright(sofa()), sofa(), started_on_side(sofa())])
    == "none, none, none"
  expect entries(bend(1000), [upright(sofa()), Item { ..sofa(), never_on: [:end, :side] }])
    == "none, as 1"
  expect entries(hatch(), [never_on(:side, chest()), chest()]) == "none, route"
  expect entries(bend(), [upright(sofa()), never_on(:side, sofa())]) == "none, route"
}

test "an item that can be delivered without its side gets a route after one that had none" {
  set_time_limit(120s)
  expect entries(bend(), [upright(sofa()), sofa(), sofa(), upright(sofa())])
    == "none, route, as 2, as 1"
  expect entries(bend(), [never_on(:end, sofa()), sofa()]) == "none, route"
}

test "the old module's safe route isn't lost to an item that was stuck on its side" {
  // On its side, the tray is taller than the ceiling.
  tray = item(800, 500, 100)
  expect entries(bend(450), [started_on_side(tray), upright(tray), tray, started_on_side(tray)])
    == "none, route, as 2, as 1"
}

test "the C code isn't called again for a repeat" {
  set_time_limit(120s)
  items = [chest(), upright(sofa()), sofa()]
  var seen = Repeats()
  for one in items { _ = seen.enter(bend(1000), one, 10) }
  calls = (OldModule.pivot_route.calls.size, OldModule.outline_gaps.calls.size)
  expect calls.0 == 3 and calls.1 > 0
  for one in items[..] + [upright(chest()), Item { ..sofa(), never_on: [:side, :end] }] {
    expect seen.enter(bend(1000), one, 10) is :same_as(_)
  }

  expect (OldModule.pivot_route.calls.size, OldModule.outline_gaps.calls.size) == calls
}
