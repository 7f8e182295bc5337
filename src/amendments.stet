// What a line may put on its lists.
import ./events { Arrival, Change, Order }
import ./names { Container, LineCode }
import ./slots { Slot, Spot }

pub data Entry { container: Container, order: Order }

pub type Refusal =
  | not_in_plan(Container)  // A line can only discharge a box that arrived as its own.
  | arrived_aboard(Container)
  | listed_by_another(Container)
  | not_listed(Container)
  | slot_taken(Slot)

type Owners = Map<Container, LineCode>

fn owners_in(plan: [Arrival]) -> Owners { Map.of(plan, box => (box.container, box.line)) }

fn check_against_plan(owners: Owners, line: LineCode, container: Container, order: Order) {
  match order {
    :discharge => if owners.get(container) != line { fail Refusal.not_in_plan(container) }
    :load(_) => if owners.has(container) { fail Refusal.arrived_aboard(container) }
    :withdraw => {}
  }
}

// Fails with a Refusal if the plan contradicts something that's listed.
pub fn check_plan(plan: [Arrival], listed: [Change]) {
  owners = owners_in(plan)
  for change in listed {
    check_against_plan(owners, change.line, change.container, change.order)
  }
}

// Returns the entries that change something, or fails with a Refusal. `listed` is what's on every
// line's lists now. An entry that's sent again is left out, or it would count as a late change.
pub fn accept(plan: [Arrival], listed: [Change], line: LineCode, entries: [Entry]) -> List<Entry> {
  owners = owners_in(plan)
  var lists = Map.of(listed, change => (change.container, (change.line, change.order)))
  var accepted = List<Entry>()
  for entry in entries {
    check_against_plan(owners, line, entry.container, entry.order)
    current = lists.get(entry.container)
    is_ours = current is some((holder, _)) and holder == line
    if entry.order is :withdraw and not is_ours { fail Refusal.not_listed(entry.container) }
    if current is not none and not is_ours { fail Refusal.listed_by_another(entry.container) }
    if current == (line, entry.order) { continue }

    lists[entry.container] = (line, entry.order)
    accepted.push(entry)
  }

  // This is tested at the end, so that one amendment can swap two boxes.
  loads = lists.filter_map((container, (_, order)) => {
    if order is :load(slot) { Spot { container, slot } } else { none }
  })

  if slots.first_clash(loads) is some(slot) { fail Refusal.slot_taken(slot) }

  accepted
}
