// What a line may put on its lists.
import ./events { Arrival, Change, Order }
import ./names { Container, LineCode }
import ./slots { Slot, Spot, Stacks }

pub data Entry { container: Container, order: Order }

pub type Refusal =
  | not_in_plan(Container)  // A line can only discharge a box that arrived as its own.
  | arrived_aboard(Container)
  | listed_by_another(Container)
  | not_listed(Container)
  | slot_taken(Slot)

type Owners = Map<Container, LineCode>

spec fn owner_in(plan: [Arrival], container: Container) -> LineCode? {
  box = plan.last() else return none
  if box.container == container { box.line } else { owner_in(plan[..plan.size - 1], container) }
}

fn owners_in(plan: [Arrival]) -> Owners {
  claim every container: Container { result.get(container) == owner_in(plan, container) }

  Map.of(plan, box => (box.container, box.line))
}

fn plan_objection(owners: Owners, line: LineCode, container: Container, order: Order) -> Refusal? {
  match order {
    :discharge if owners.get(container) != line => :not_in_plan(container)
    :load(_) if owners.has(container) => :arrived_aboard(container)
    else => none
  }
}

// Fails with a Refusal if the plan contradicts something that's listed.
pub fn check_plan(plan: [Arrival], listed: [Change]) {
  owners = owners_in(plan)
  for change in listed {
    if plan_objection(owners, change.line, change.container, change.order) is some(refusal) {
      fail refusal
    }
  }
}

// Returns the entries that change something, or fails with a Refusal. `listed` is what's on every
// line's lists now. An entry that's sent again is left out, or it would count as a late change.
pub fn accept(plan: [Arrival], listed: [Change], line: LineCode, entries: [Entry]) -> List<Entry> {
  // A line only withdraws what it has listed, and never takes another line's box or slot.
  claim if succeeds {
    every entry in result {
      entries.has(entry)
        and if entry.order is :withdraw {
          listed.any(change => change.line == line and change.container == entry.container)
        } else {
          objection_to(plan, listed, line, entry) is none
        }
    }
  }

  decide(lists_of(line, listed), entries, objections_to(plan, listed, line, entries))
}

// One line's part of everything that's listed.
pub fn lists_of(line: LineCode, listed: [Change]) -> List<Entry> {
  claim every entry: Entry {
    result.has(entry) == listed.any(change => {
      change.line == line and change.container == entry.container and change.order == entry.order
    })
  }

  listed
    .filter(change => change.line == line)
    .map(change => Entry { container: change.container, order: change.order })
}

// This is all that sending an entry can tell a line about the plan and the other lines' lists. It
// names only the entry's own box or slot.
pub spec fn objection_to(
  plan: [Arrival],
  listed: [Change],
  line: LineCode,
  entry: Entry,
) -> Refusal? {
  owner = owner_in(plan, entry.container)
  if entry.order is :withdraw { return none }
  if entry.order is :discharge and owner != line { return :not_in_plan(entry.container) }
  if entry.order is :load(_) and owner is not none { return :arrived_aboard(entry.container) }
  if listed.any(change => change.line != line and change.container == entry.container) {
    return :listed_by_another(entry.container)
  }

  :load(slot) = entry.order else return none
  is_taken = listed.any(change => {
    change.line != line and change.order is :load(theirs) and theirs.overlaps(slot)
  })

  if is_taken { :slot_taken(slot) } else { none }
}

fn objections_to(
  plan: [Arrival],
  listed: [Change],
  line: LineCode,
  entries: [Entry],
) -> List<Refusal?> {
  claim result.size == entries.size
  claim every i, entry in entries { result[i] == objection_to(plan, listed, line, entry) }

  owners = owners_in(plan)
  var their_boxes = Set<Container>(), their_loads = Stacks()
  for index, change in listed {
    invariant every container: Container {
      their_boxes.has(container)
        == listed[..index].any(past => past.line != line and past.container == container)
    }

    invariant every spot: Spot {
      their_loads.holds(spot) == listed[..index].any(
        past => past.line != line
          and past.container == spot.container
          and past.order == :load(spot.slot)
      )
    }

    if change.line == line { continue }
    their_boxes.add(change.container)
    if change.order is :load(slot) { their_loads.add(change.container, slot) }
  }

  prove every change in listed {
    if change.line != line and change.order is :load(slot) {
      their_loads.holds(Spot { container: change.container, slot })
    }
  }

  entries.map(entry => {
    if entry.order is :withdraw { return none }
    if plan_objection(owners, line, entry.container, entry.order) is some(refusal) {
      return refusal
    }

    if their_boxes.has(entry.container) { return :listed_by_another(entry.container) }
    if entry.order is :load(slot) and their_loads.is_taken(slot) { :slot_taken(slot) } else { none }
  })
}

// This isn't given the other lines' lists, so it can't give them away.
fn decide(own: [Entry], entries: [Entry], objections: [Refusal?]) -> List<Entry> {
  proved require objections.size == entries.size
  claim if succeeds { objections.all(objection => objection is none) }
  claim if succeeds {
    every entry in result {
      entries.has(entry)
        and if entry.order is :withdraw { own.any(listed => listed.container == entry.container) }
    }
  }

  before = Map.of(own, entry => (entry.container, entry.order))
  var lists = copy before
  var accepted = List<Entry>()
  for index, entry in entries {
    if objections[index] is some(refusal) { fail refusal }
    if entry.order is :withdraw and not before.has(entry.container) {
      fail Refusal.not_listed(entry.container)
    }

    if lists.get(entry.container) == entry.order { continue }
    lists[entry.container] = entry.order
    accepted.push(entry)
  }

  // This is tested at the end, so that one amendment can swap two boxes.
  loads = lists.filter_map((container, order) => {
    if order is :load(slot) { Spot { container, slot } } else { none }
  })

  if slots.first_clash(loads) is some(slot) { fail Refusal.slot_taken(slot) }

  accepted
}

// ## What a line can learn

type Answer = accepted(List<Entry>) | refused(Refusal)

fn answer_to(plan: [Arrival], listed: [Change], line: LineCode, entries: [Entry]) -> Answer {
  :accepted(accept(plan, listed, line, entries) catch refusal { return :refused(refusal) })
}

// Take any two calls on which a line has the same lists, and its entries meet the same objections.
// However else their plans and lists differ, the line gets the same answer.
pub proof fn answer_shows_nothing_more(
  plan: [Arrival],
  listed: [Change],
  other_plan: [Arrival],
  other_listed: [Change],
  line: LineCode,
  entries: [Entry],
) {
  require lists_of(line, listed) == lists_of(line, other_listed)
  require every entry in entries {
    objection_to(plan, listed, line, entry) == objection_to(other_plan, other_listed, line, entry)
  }

  claim answer_to(plan, listed, line, entries) == answer_to(other_plan, other_listed, line, entries)
}
