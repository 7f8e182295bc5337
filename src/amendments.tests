const red: Container = "REDU0000001"
const blue: Container = "BLUU0000001"
const export: Container = "REDU0000002"
const other_export: Container = "REDU0000003"
const low = Slot { bay: 6, row: 1, tier: 82 }
const high = Slot { bay: 6, row: 1, tier: 84 }

const plan: List<Arrival> = [
  Arrival { container: red, line: "RED", slot: Slot { bay: 2, row: 1, tier: 82 } },
  Arrival { container: blue, line: "BLUE", slot: Slot { bay: 2, row: 1, tier: 84 } },
]

fn listing(container: Container, order: Order) -> Change {
  Change { sequence: 1, at: Moment.epoch(), line: "RED", container, order }
}

fn entry(container: Container, order: Order) -> Entry { Entry { container, order } }

test "a line discharges only its own arrivals, and loads only boxes that didn't arrive" {
  expect accept(plan, [], "RED", [entry(red, :discharge), entry(export, :load(low))]).size == 2
  expect accept(plan, [], "RED", [entry(each(blue, export), :discharge)]) fails :not_in_plan(_)
  expect accept(plan, [], "RED", [entry(each(red, blue), :load(low))]) fails :arrived_aboard(_)
}

test "a line can't touch what another has listed" {
  listed = [listing(export, :load(low))]
  expect accept(plan, listed, "BLUE", [entry(export, :load(high))]) fails :listed_by_another(_)
  expect accept(plan, listed, "BLUE", [entry(export, :withdraw)]) fails :not_listed(_)
  expect accept(plan, listed, "BLUE", [entry(other_export, :load(low))]) fails :slot_taken(_)
}

test "an entry that's sent again changes nothing" {
  listed = [listing(export, :load(low))]
  expect accept(plan, listed, "RED", [entry(export, :load(low))]).is_empty()
}

test "one amendment can swap two boxes, or hand a slot on" {
  listed = [listing(export, :load(low)), listing(other_export, :load(high))]
  second = each(Order.load(low), Order.withdraw)
  entries = [entry(export, :load(high)), entry(other_export, second)]
  expect accept(plan, listed, "RED", entries) == entries
}

// Naming the other line's slot would show its box's size. Naming whichever comes later by container
// would let a line find that box's number too, by trying numbers of its own.
test "a clash names the slot that was asked for, and never the other line's" {
  theirs = Change {
    ..listing(each("AAAU0000001", "ZZZU0000001"), :load(Slot { ..low, bay: 7 })),
    line: "BLUE",
  }

  listed = [listing(export, :load(high)), theirs].sorted_by(change => change.container)
  expect answer_to(plan, listed, "RED", [entry(export, :load(low))]) == :refused(:slot_taken(low))
}

test "a line's own loads can't overlap either" {
  listed = [listing(export, :load(low))]
  expect accept(plan, listed, "RED", [entry(other_export, :load(low))]) fails :slot_taken(_)
  both = [entry(export, :load(high)), entry(other_export, :load(high))]
  expect accept(plan, [], "RED", both) fails :slot_taken(_)
}
