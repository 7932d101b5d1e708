// Which items can share an earlier item's entry, and so needn't be searched for.
import ./job { Job }
import ./route { Route, is_safe }
import ./search { Effort }
import ./survey { Item, Survey }
import ./verdict { NewVerdict, Verdicts }

// An item that has a full entry. Its number counts from 1, in the survey's order.
pub data Original { number: Size, item: Item, answer: NewVerdict }

pub type Entry = full(Verdicts) | same_as(Original)

pub fn Entry.has_route(self) -> Bool {
  match self {
    :full(verdicts) => verdicts.new_search is :found(_)
    :same_as(original) => original.answer is :found(_)
  }
}

// The entries so far, for one survey at one effort.
pub type Repeats { entered: Size = 0, originals: List<Original> = [] }
  claim every original in @originals { 1 <= original.number <= @entered }

pub fn Repeats.new() -> Repeats { Repeats {} }

spec fn measures_alike(a: Item, b: Item) -> Bool {
  a.height == b.height
    and if a.outline is none {
      a.length == b.length and a.depth == b.depth
    } else {
      a.outline == b.outline
    }
}

spec fn is_marked_alike(a: Item, b: Item) -> Bool {
  a.starts_on_side == b.starts_on_side
    and (a.upright or a.never_on.has(:side)) == (b.upright or b.never_on.has(:side))
    and (a.upright or a.never_on.has(:end)) == (b.upright or b.never_on.has(:end))
}

spec fn can_be_named(original: Original, surveyed: Survey, item: Item) -> Bool {
  measures_alike(original.item, item)
    and if original.answer is :found(found) {
      is_safe(Job(surveyed, item), found.poses)
    } else {
      is_marked_alike(original.item, item)
    }
}

// The entry for the survey's next item.
pub fn Repeats.enter(edit self, surveyed: Survey, item: Item, effort: Effort) -> Entry {
  spec work = Job(surveyed, item)
  claim @entered == old @entered + 1

  // A full entry is what the item would get by itself, and only full entries can be named later.
  claim if result is :full(verdicts) {
    any verdict.assess(asked, given) returned assessed {
      identical(asked, work) and given == effort and identical(assessed, verdicts)
    }
  }

  claim match result {
    :full(verdicts) => identical(
      @originals,
      old @originals + [Original { number: @entered, item, answer: verdicts.new_search }],
    )
    :same_as(_) => identical(@originals, old @originals)
  }

  claim if result is :same_as(named) { named.number < @entered }

  // The earliest entry that can be named is, and an item is only searched for if there's none.
  claim if result is :same_as(named) {
    any at, one in @originals {
      identical(one, named)
        and can_be_named(one, surveyed, item)
        and every earlier in 0..at { not can_be_named(@originals[earlier], surveyed, item) }
    }
  } else {
    every one in old @originals { not can_be_named(one, surveyed, item) }
  }

  // An item is only turned down unseen if the very job that it would pose has been tried.
  claim if result is :same_as(named) and named.answer is :no_route(_) {
    identical(Job(surveyed, named.item), work)
  }

  // The crew can follow the named item's steps with this one, and won't tip a piano by doing so.
  claim if result is :same_as(named) and named.answer is :found(found) {
    is_safe(work, found.poses) and every pose in found.poses {
      (pose.stance == :flat or not item.upright)
        and (pose.stance is :flat | :on_end or not item.never_on.has(:side))
        and (pose.stance is :flat | :on_side or not item.never_on.has(:end))
    }
  }

  @entered += 1
  if @originals.first_where(one => one.suits(surveyed, item)) is some(original) {
    return :same_as(original)
  }

  verdicts = verdict.assess(Job(surveyed, item), effort)
  @originals.push(Original { number: @entered, item, answer: verdicts.new_search })
  :full(verdicts)
}

fn is_same_size(a: Item, b: Item) -> Bool {
  a.height == b.height and a.length == b.length and a.depth == b.depth and a.outline == b.outline
}

// An item of the same size may start in another stance, or have a side or an end ruled out.
fn Original.suits(self, surveyed: Survey, item: Item) -> Bool {
  claim result == can_be_named(self, surveyed, item)

  if not is_same_size(@item, item) { return false }
  :found(found) = @answer else return Marks.of(@item) == Marks.of(item)
  _ = Route.checked(Job(surveyed, item), found.poses) catch _ { return false }
  true
}

// All but its size that an item's answer depends on.
data Marks { starts_on_side: Bool, side: Bool, end: Bool }

fn Marks.of(item: Item) -> Marks {
  Marks {
    starts_on_side: item.starts_on_side,
    side: item.may_go_on(:side),
    end: item.may_go_on(:end),
  }
}
