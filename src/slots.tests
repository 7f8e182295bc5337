fn slot(text: Str) -> Slot { Slot.read(text) else panic("that's a slot") }

fn Slot.shares_stack(self, other: Slot) -> Bool { @footprint().shares_stack(other.footprint()) }

test "a slot reads back" (written: Slot) { expect Slot.read("{written}") == written }

test "a slot is six digits, and there's no bay 00" {
  expect Slot.read(each("", "02068", "0020682", "+20682", "02068x", "000682")) is none
}

test "a 40-foot box shares a stack with the 20-foot boxes at both of its ends" {
  expect slot("020184").shares_stack(slot(each("010182", "030182", "020102")))
  expect not slot("020184").shares_stack(slot(each("050182", "060182", "020282")))
  expect not slot("010182").shares_stack(slot("030182"))
}

test "Stacks finds what a search of every box finds" {
  var stacks = Stacks(), all = List<Slot>()
  for bay in 1..=99 {
    for row in 0..2 {
      all.push(Slot { bay, row, tier: 2 })
      stacks.add("TEST0000001", Slot { bay, row, tier: 2 })
    }
  }

  for asked in all {
    expect stacks.in_stack(asked.footprint()).map(spot => spot.slot)
      == all.filter(s => s.shares_stack(asked))
  }
}
