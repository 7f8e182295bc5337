import ./story

const rates = Rates { discharge: 100.00, load: 110.00, shift: 60.00, restow: 150.50 }

fn amounts(line: LineCode, steps: [Str]) -> List<Text> {
  all_jobs = story.history(steps).replay().jobs
  items_for(line, rates, all_jobs).map(item => "{item.kind.name} {item.amount}")
}

const dig: List<Str> = ["arrives RED1 020182", "arrives BLU1 020184", "discharge RED1"]

test "each job is billed at its own rate, to the line that caused it" {
  steps =
    dig + ["shift BLU1 020184 060182", "off RED1 020182", "load BLU2 020182", "on BLU2 020182"]
  expect amounts("RED", steps) == ["shift 60.00", "discharge 100.00"]
  expect amounts("BLU", steps) == ["load 110.00"]
}

test "a restow is billed once it ends, aboard or ashore" {
  expect amounts("RED", dig + ["off BLU1 020184"]).is_empty()
  expect amounts("RED", dig + ["off BLU1 020184", "on BLU1 060182"]) == ["restow 150.50"]
  expect amounts("RED", dig + ["off BLU1 020184", "leave"]) == ["left_ashore 100.00"]
}

test "the terminal's own jobs aren't billed" {
  steps = [
    "load RED1 020182",
    "on RED1 060182",
    "shift RED1 060182 020182",
    "on RED2 100182",
    "off RED2 100182",
  ]
  expect amounts("RED", steps) == ["load 110.00"]
}
