// The text that the surveyor reads.
import ./motion { Motion, Pose, Stance }
import ./repeats { Entry }
import ./route { Flaw, Route, Tightest }
import ./search { Miss }
import ./verdict { NewVerdict, OldVerdict, Verdicts }
import ./ways { Faces }

fn degrees(tenths: Int) -> Text { "{F64(tenths) / 10.0}°" }

// Adding 0 turns a negative zero into a plain one.
fn to_a_tenth(millimeters: F64) -> F64 { millimeters.round_to(1) + 0.0 }

fn place(pose: Pose) -> Text { "({pose.x}, {pose.y})" }

table handling(from: Stance, to: Stance) -> Str {
  _        | :on_end or :on_end_from_side => "Stand it on end"
  :flat    | :on_side                     => "Roll it onto its side"
  _        | :on_side                     => "Lower it onto its side"
  :on_side | :flat                        => "Roll it back flat"
  _        | :flat                        => "Set it back down"
}

fn step_text(from: Pose, to: Pose) -> Text {
  if from.stance != to.stance {
    return "{handling(from.stance, to.stance)}, keeping its middle over {place(to)}"
  }

  match Motion.between(from, to) {
    :slide(offset) => "Slide it {offset.length().round()} mm to {place(to)}"
    :turn(pivot, tenths) => {
      amount = "{degrees(tenths.abs())} {if tenths > 0 { "left" } else { "right" }}"
      if from.x == to.x and from.y == to.y {
        return "Turn it {amount} on the spot, to point at {degrees(to.angle)}"
      }

      about = "({to_a_tenth(pivot.x)}, {to_a_tenth(pivot.y)})"
      "Swing it {amount} about {about}, to {place(to)} pointing at {degrees(to.angle)}"
    }
  }
}

fn moment(step: Size) -> Text {
  if step == 0 { "at the start" } else { "in step {step}" }
}

// This rounds down, but not so as to turn a 50 that was computed as 49.9999999 into 49.
fn tightest_text(tightest: Tightest) -> Text {
  if not tightest.millimeters.is_finite() { return "nothing is in the way" }
  whole = (tightest.millimeters + 1e-6).floor()
  "{if whole < 1.0 { "under 1" } else { "{whole}" }} mm, {moment(tightest.step)}"
}

fn flaw_text(flaw: Flaw) -> Text {
  match flaw {
    :wrong_start => "it doesn't begin at the start"
    :ruled_out_stance(step) => "it carries the item in a way that's ruled out {moment(step)}"
    :skips_a_stance(step) => "it takes more than one roll or tip {moment(step)}"
    :tips_while_moving(step) => "it tips or rolls the item on the move {moment(step)}"
    :hits_ceiling(step) => "it touches a ceiling {moment(step)}"
    :hits_wall(step) => "it touches a wall {moment(step)}"
    :not_delivered => "it doesn't end in the destination"
  }
}

fn route_lines(found: Route) -> List<Text> {
  poses = found.poses
  stance = if poses[0].stance == :on_side { ", on its side" } else { "" }
  var lines: List<Text> = [
    "Start at {place(poses[0])} pointing at {degrees(poses[0].angle)}{stance}",
  ]
  for step in 1..poses.size {
    lines.push("{step}. {step_text(poses[step - 1], poses[step])}")
  }

  lines.push("Tightest clearance: {tightest_text(found.clearance)}")
  lines.push("Least headroom: {tightest_text(found.headroom)}")
  lines
}

fn carried_text(poses: [Pose]) -> Str {
  faces = Faces.used_by(poses)
  match (faces.side, faces.end) {
    (false, false) => "flat"
    (true, false) => "on its side"
    (false, true) => "on end"
    (true, true) => "on its side and on end"
  }
}

fn old_text(old_verdict: OldVerdict) -> Text {
  match old_verdict {
    :safe(_) => "route found"
    :unsafe(flaw) => "unsafe route ({flaw_text(flaw)})"
    :no_route => "no route found"
    :only_carries_flat => "no route found (it only carries items flat)"
    :broke_down => "no route found (it broke down)"
  }
}

fn miss_text(miss: Miss) -> Text {
  match miss {
    :blocked_start(flaw) => " ({flaw_text(flaw)})"
    :no_route_seen => ""
    :stopped_early => " (the search stopped early, and a higher --effort may find one)"
    :broke_down => " (the search broke down, so there may well be one)"
  }
}

const may_be_easier = " (the search stopped early, and a higher --effort may find an easier one)"

fn new_text(new_verdict: NewVerdict, may_have_missed_easier: Bool) -> Text {
  claim result.starts_with("no route found") == (new_verdict is :no_route(_))

  match new_verdict {
    :found(_) if may_have_missed_easier => "route found" + may_be_easier
    :found(_) => "route found"
    :no_route(miss) => "no route found" + miss_text(miss)
  }
}

fn item_text(name: Str, verdicts: Verdicts, is_brief: Bool) -> Text {
  var lines: List<Text> = [
    "Old module: {old_text(verdicts.old_module)}",
    "New search: {new_text(verdicts.new_search, verdicts.may_have_missed_easier)}",
  ]
  if verdicts.new_search is :found(found) {
    if is_brief {
      lines.push("Carried: {carried_text(found.poses)}")
    } else {
      lines.append(route_lines(found))
    }
  }

  "{name}\n  {lines.join("\n  ")}\n"
}

pub fn entry_text(name: Str, entry: Entry, is_brief: Bool) -> Text {
  match entry {
    :full(verdicts) => item_text(name, verdicts, is_brief)
    :same_as(original) => {
      outcome = if entry.has_route() { "route found" } else { "no route found" }
      "{name}\n  Same as item {original.number} ({original.item.name}): {outcome}\n"
    }
  }
}
