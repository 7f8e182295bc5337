import ./story

const rates = Rates { discharge: 100.00, load: 110.00, shift: 60.00, restow: 150.50 }

fn amounts(line: LineCode, steps: [Str]) -> List<Text> {
  all_jobs = story.history(steps).replay().jobs
  items_for(line, rates, all_jobs).map(item => "{item.kind.name} {item.amount}")
}

const dig: List<Str> = ["arrives RED1 020182", "arrives BLU1 020184", "discharge RED1"]

test "each job is billed at its own rate, to the line that caused it" {
  steps =
    dig + ["shift BLU1 020184 060182", "off RED1 020182", "load BLU2 020182", "on BLU2 020182"]
  expect amounts("RED", steps) == ["shift 60.00", "discharge 100.00"]
  expect amounts("BLU", steps) == ["load 110.00"]
}

test "a restow is billed once it ends, aboard or ashore" {
  expect amounts("RED", dig + ["off BLU1 020184"]).is_empty()
  expect amounts("RED", dig + ["off BLU1 020184", "on BLU1 060182"]) == ["restow 150.50"]
  expect amounts("RED", dig + ["off BLU1 020184", "leave"]) == ["left_ashore 100.00"]
}

test "the terminal's own jobs aren't billed" {
  steps = [
    "load RED1 020182",
    "on RED1 060182",
    "shift RED1 060182 020182",
    "on RED2 100182",
    "off RED2 100182",
  ]
  expect amounts("RED", steps) == ["load 110.00"]
}

// ## Putting the terminal's mistakes right

fn total(line: LineCode, steps: [Str]) -> Money {
  Invoice(line, is_final: false, items_for(line, rates, story.history(steps).replay().jobs)).total
}

fn reasons(steps: [Str]) -> List<Text> {
  outcome = story.history(steps).replay()
  expect outcome.unexplained.is_empty()
  outcome.jobs.map(job => story.describe_cause(job.cause))
}

test "reloading a box that was discharged by mistake is free" {
  discharged: List<Str> = ["arrives RED1 020182", "discharge RED1", "off RED1 020182"]
  reloaded: List<Str> = ["withdraw RED1", "on RED1 020182"]
  expect total("RED", discharged + reloaded) == 210.00

  steps = discharged + ["admit"] + reloaded
  expect total("RED", steps) == 0
  expect reasons(steps) == ["admitted", "put_right"]
}

test "so is discharging a box that was loaded by mistake, and making way for that" {
  steps: List<Str> = [
    "load RED1 020182", "load BLU1 020184", "on RED1 020182", "admit", "on BLU1 020184",
    "withdraw RED1", "off BLU1 020184", "off RED1 020182", "on BLU1 020182",
  ]
  expect total("RED", steps) == 0 and total("BLU", steps) == 110.00
  expect reasons(steps) == ["admitted", "BLU list BLU1", "put_right", "put_right"]
}

// BLU1 is needlessly put on RED1, and then moved onto GRN1 so that RED1 can come off.
const strayed: List<Str> = [
  "arrives RED1 020182",
  "arrives BLU1 020282",
  "arrives GRN1 020382",
  "shift BLU1 020282 020184",
  "discharge RED1",
  "shift BLU1 020184 020384",
  "off RED1 020182",
]

test "so is moving a box from where a needless shift left it" {
  expect total("RED", strayed) == 100.00
  expect reasons(strayed) == ["no_need", "put_right", "RED list RED1"]
}

test "that gives the box a new home, and its own discharge is billed wherever it has strayed" {
  steps = strayed + ["discharge GRN1", "shift BLU1 020384 020282", "off GRN1 020382"]
  expect total("GRN", steps) == 160.00
  expect total("BLU", steps + ["shift BLU1 020282 020482", "discharge BLU1", "off BLU1 020482"])
    == 100.00
}

test "a box that has strayed and come home again is moved at the line's cost" {
  expect total("RED", [
    "arrives RED1 020182",
    "arrives BLU1 020184",
    "shift BLU1 020184 020282",
    "shift BLU1 020282 020184",
    "discharge RED1",
    "shift BLU1 020184 020282",
    "off RED1 020182",
  ]) == 160.00
}
