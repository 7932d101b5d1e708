// Which items can share an earlier item's entry, and so needn't be searched for.
import ./job { Job }
import ./route { Route, is_safe }
import ./search { Effort }
import ./survey { Item, Survey }
import ./verdict { NewVerdict, Verdicts }

// An item that has a full entry. Its number counts from 1, in the survey's order.
pub data Original { number: Size, item: Item, answer: NewVerdict }

pub type Entry = full(Verdicts) | same_as(Original)

pub fn Entry.has_route(self) -> Bool {
  match self {
    :full(verdicts) => verdicts.new_search is :found(_)
    :same_as(original) => original.answer is :found(_)
  }
}

// The entries so far, for one survey at one effort.
pub type Repeats {
  entered: Size = 0,
  originals: List<Original> = [],
  // What `is_owed_a_route` said, by the number of the first item of a size, since it may search.
  owed: Map<(Size, Ways), Bool> = Map(),
}
  claim every original in @originals { 1 <= original.number <= @entered }

pub fn Repeats.new() -> Repeats { Repeats {} }

spec fn measures_alike(a: Item, b: Item) -> Bool {
  a.height == b.height
    and if a.outline is none {
      a.length == b.length and a.depth == b.depth
    } else {
      a.outline == b.outline
    }
}

spec fn is_marked_alike(a: Item, b: Item) -> Bool {
  a.starts_on_side == b.starts_on_side
    and (a.upright or a.never_on.has(:side)) == (b.upright or b.never_on.has(:side))
    and (a.upright or a.never_on.has(:end)) == (b.upright or b.never_on.has(:end))
}

spec fn can_be_named(original: Original, surveyed: Survey, item: Item) -> Bool {
  measures_alike(original.item, item)
    and if original.answer is :found(found) {
      is_safe(Job(surveyed, item), found.poses)
    } else {
      is_marked_alike(original.item, item)
    }
}

// The entry for the survey's next item.
pub fn Repeats.enter(edit self, surveyed: Survey, item: Item, effort: Effort) -> Entry {
  spec work = Job(surveyed, item)
  claim @entered == old @entered + 1

  // A full entry is what the item would get by itself, and only full entries can be named later.
  claim if result is :full(verdicts) {
    any verdict.assess(asked, given) returned assessed {
      identical(asked, work) and given == effort and identical(assessed, verdicts)
    }
  }

  claim match result {
    :full(verdicts) => identical(
      @originals,
      old @originals + [Original { number: @entered, item, answer: verdicts.new_search }],
    )
    :same_as(_) => identical(@originals, old @originals)
  }

  claim if result is :same_as(named) {
    named.number < @entered
      and measures_alike(named.item, item)
      and any original in @originals { identical(original, named) }
  }

  // The earliest entry that can be named is, and an item is only searched for if there's none.
  claim match (old @originals).first_where(one => can_be_named(one, surveyed, item)) {
    some(earliest) => result is :same_as(named) and identical(named, earliest)
    none => result is :full(_)
  }

  // An item is only turned down unseen if the very job that it would pose has been tried.
  claim if result is :same_as(named) and named.answer is :no_route(_) {
    identical(Job(surveyed, named.item), work)
  }

  // The crew can follow the named item's steps with this one, and won't tip a piano by doing so.
  claim if result is :same_as(named) and named.answer is :found(found) {
    is_safe(work, found.poses) and every pose in found.poses {
      (pose.stance == :flat or not item.upright)
        and (pose.stance is :flat | :on_end or not item.never_on.has(:side))
        and (pose.stance is :flat | :on_side or not item.never_on.has(:end))
    }
  }

  @entered += 1
  if @original_for(surveyed, item, effort) is some(original) { return :same_as(original) }
  verdicts = verdict.assess(Job(surveyed, item), effort)
  @originals.push(Original { number: @entered, item, answer: verdicts.new_search })
  :full(verdicts)
}

// The first item of the same size, unless its answer would break a rule for this one.
fn Repeats.original_for(edit self, surveyed: Survey, item: Item, effort: Effort) -> Original? {
  first = try @originals.first_where(original => is_same_size(original.item, item))
  if first.answer is :no_route(_) {
    is_owed = @owed.get_or_insert_by((first.number, Ways.of(item)), () => {
      is_owed_a_route(surveyed, item, Ways.of(first.item), effort)
    })

    if not is_owed { return first }
  }

  @originals.first_where(original => {
    is_same_size(original.item, item) and original.suits(surveyed, item)
  })
}

fn is_same_size(a: Item, b: Item) -> Bool {
  a.height == b.height and a.length == b.length and a.depth == b.depth and a.outline == b.outline
}

// An item of the same size may start another way, or have a side or an end ruled out.
fn Original.suits(self, surveyed: Survey, item: Item) -> Bool {
  :found(found) = @answer else return Ways.of(@item) == Ways.of(item)
  _ = Route.checked(Job(surveyed, item), found.poses) catch _ { return false }
  true
}

// An item always gets a route if the old module's is safe, or if its side is allowed and it can be
// delivered without that. `failed` is how an item of its size was tried, and got no route.
fn is_owed_a_route(surveyed: Survey, item: Item, failed: Ways, effort: Effort) -> Bool {
  ways = Ways.of(item)
  if ways.starts_on_side { return false }

  // If the other item started flat, the old module and the search without rolls have had their try.
  if not failed.starts_on_side and (not ways.side or ways.end == failed.end) { return false }
  unrolled = verdict.assess(Job { ..Job(surveyed, item), may_go_on_side: false }, effort)
  unrolled.old_module is :safe(_) or (ways.side and unrolled.new_search is :found(_))
}

// All but its size that an item's answer depends on.
data Ways { starts_on_side: Bool, side: Bool, end: Bool }

fn Ways.of(item: Item) -> Ways {
  Ways {
    starts_on_side: item.starts_on_side,
    side: item.may_go_on(:side),
    end: item.may_go_on(:end),
  }
}
