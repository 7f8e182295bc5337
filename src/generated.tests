// Generated calls on a tiny ship, checked against a plain model and against the rules in NOTES.md.
import ./billing { Money, Rates }
import ./covers { Cover }
import ./events { Arrival, Change, Lift, Move, Order, Receipt }
import ./jobs { Job, Subject }
import ./names { Container }
import ./replay { History }
import ./ship { Problem }
import ./slots { Slot }
import ./story

const boxes: List<Str> = ["RED1", "RED2", "BLU1", "BLU2", "RED3", "BLU3"]

pub const rates = Rates {
  discharge: 100.00,
  load: 110.00,
  shift: 60.00,
  restow: 150.50,
  hatch: 200.00,
}

pub type BoxIndex = Int where 0 <= it < 6
pub type Row = Int where 0 <= it < 3
pub type Tier = Int where 0 <= it < 4

// The moves are all possible ones. `garbled` is recorded whether it's possible or not. `admit`
// marks the last lift as a mistake, and `leave` decides on a box that's waiting.
pub type Step =
  | discharge(BoxIndex)
  | load(BoxIndex, Row, Tier)
  | withdraw(BoxIndex)
  | take_off(Row, is_left_ashore: Bool)
  | put_on(BoxIndex, Row)
  | shift(Row, Row)
  | garbled(BoxIndex, Row, Tier, is_off: Bool)
  | admit
  | leave(BoxIndex)

fn slot_at(row: Int, tier: Int) -> Slot { Slot { bay: 2, row, tier } }

// What's really on the ship, as a pile of boxes for each row.
type Model {
  piles: List<List<Container>> = [[], [], []],
  arrived: Set<Container> = Set(),
  due: Set<Container> = Set(),             // the boxes that the ship should leave with
  waiting: Set<Container> = Set(),         // taken off while due, and not put back or decided on
  left: Set<Container> = Set(),            // those that would be waiting, but for a decision
  impossible: List<Int> = [],              // lifts' numbers
  decisions: Map<Int, Container> = Map(),  // by their sequences
  unplaced: Map<Container, Int> = Map(),   // each box's load, until it stands where it's listed
  given_up: List<Int> = [],                // those whose box was left ashore, and then withdrawn
  history: History = History { plan: [], changes: [], lifts: [] },
}

// The first four boxes arrive, in two piles.
fn Model.new() -> Model {
  var model = Model {}
  for index, name in boxes[..4] {
    (container, row) = (story.container(name), index % 2)
    slot = slot_at(row, model.piles[row].size)
    model.history.plan.push(Arrival { container, line: copy name[..3], slot })
    model.piles[row].push(container)
    model.arrived.add(container)
    model.due.add(container)
  }

  model
}

fn Model.next_sequence(self) -> Int {
  1 + @history.changes.size + @history.lifts.size + @decisions.size
}

fn Model.next_lift(self) -> Int { 1 + @history.lifts.size }

fn Model.is_aboard(self, container: Container) -> Bool { @piles.any(pile => pile.has(container)) }

fn Model.slot_of(self, container: Container) -> Slot? {
  row = try @piles.find_where(pile => pile.has(container))
  slot_at(row, try @piles[row].find(container))
}

// A box that's in the plan has no slot to miss.
fn Model.note_if_placed(edit self, container: Container) {
  order = @history.changes.last_where(change => change.container == container)?.order
  is_placed = order is some(:load(slot)) and @slot_of(container) == slot
  if is_placed or @arrived.has(container) { @unplaced.swap_remove(container) }
}

// The loads whose boxes were left ashore without ever standing where they were listed.
fn Model.spoiled_loads(self) -> List<Int> {
  @given_up + @left.keys().filter_map(container => @unplaced.get(container))
}

fn Model.with_spoiled_marked(self) -> History {
  var marked = copy @history
  for number in @spoiled_loads() { marked.lifts[number - 1].is_mistake = true }
  marked
}

fn Model.list(edit self, box: BoxIndex, order: Order) {
  container = story.container(boxes[box])
  has_arrived = @arrived.has(container)
  if (order is :discharge and not has_arrived) or (order is :load(_) and has_arrived) { return }

  line = copy boxes[box][..3]
  @history.changes.push(Change {
    sequence: @next_sequence(),
    at: Moment.epoch(),
    line,
    container,
    order,
  })

  if order is :load(_) or (order is :withdraw and has_arrived) {
    @due.add(container)
  } else {
    if @left.has(container) and @unplaced.get(container) is some(load) { @given_up.push(load) }
    @due.swap_remove(container)
    @waiting.swap_remove(container)
    @left.swap_remove(container)
  }

  if order is :load(_) and @left.has(container) {
    @left.swap_remove(container)
    @waiting.add(container)
  }

  @note_if_placed(container)
}

// The decision goes on the box's last lift, whatever that was for.
fn Model.decide(edit self, container: Container) {
  index = @history.lifts.find_last_where(lift => {
    lift.container == container and not @impossible.has(lift.number)
  }) else panic("it was taken off")

  @history.lifts[index].decision = Receipt { at: Moment.epoch(), sequence: @next_sequence() }
  @decisions[@next_sequence()] = container
  if @waiting.has(container) {
    @waiting.swap_remove(container)
    @left.add(container)
  }
}

fn Model.record(edit self, container: Container, move: Move) {
  @history.lifts.push(Lift {
    number: @next_lift(),
    sequence: @next_sequence(),
    at: Moment.epoch(),
    container,
    move,
  })
}

fn Model.take_step(edit self, step: Step) {
  match step {
    :discharge(box) => @list(box, :discharge)
    :load(box, row, tier) => @list(box, :load(slot_at(row, tier)))
    :withdraw(box) => @list(box, :withdraw)
    :take_off(row, is_left_ashore) => {
      container = @piles[row].pop() else return
      @record(container, :off(slot_at(row, @piles[row].size)))
      if @due.has(container) { @waiting.add(container) }
      if is_left_ashore { @decide(container) }
    }
    :put_on(box, row) => {
      container = story.container(boxes[box])
      if @is_aboard(container) { return }
      if not @waiting.has(container) and not @left.has(container) {
        @unplaced[container] = @next_lift()
      }

      @record(container, :on(slot_at(row, @piles[row].size)))
      @piles[row].push(container)
      @note_if_placed(container)
      @waiting.swap_remove(container)
      @left.swap_remove(container)
    }
    :shift(from, to) => {
      if from == to { return }
      container = @piles[from].pop() else return
      @record(container, :shift(slot_at(from, @piles[from].size), slot_at(to, @piles[to].size)))
      @piles[to].push(container)
      @note_if_placed(container)
    }
    :garbled(box, row, tier, is_off) => {
      (container, height) = (story.container(boxes[box]), @piles[row].size)
      is_possible = if is_off {
        tier + 1 == height and @piles[row][tier] == container
      } else {
        tier >= height and not @is_aboard(container)
      }

      if is_possible { return }
      @impossible.push(@next_lift())
      @record(container, if is_off { :off(slot_at(row, tier)) } else { :on(slot_at(row, tier)) })
    }
    :admit => if not @history.lifts.is_empty() {
      @history.lifts[@history.lifts.size - 1].is_mistake = true
    }
    :leave(box) => {
      container = story.container(boxes[box])
      if @waiting.has(container) { @decide(container) }
    }
  }
}

fn model_after(steps: [Step]) -> Model {
  var model = Model()
  for step in steps { model.take_step(step) }
  model
}

pub fn history_after(steps: [Step]) -> History { model_after(steps).history }

pub fn decisions_in(steps: [Step]) -> Map<Int, Container> { model_after(steps).decisions }

test "each possible lift is in one job for its box, and the rest are unexplained" (
  steps: List<Step>,
) {
  model = model_after(steps)
  outcome = model.history.replay()
  expect outcome.unexplained.map(found => found.lift) == model.impossible
  for lift in model.history.lifts {
    holders = outcome.jobs.filter(job => job.first == lift.number or job.second == lift.number)
    expected: List<Subject> = if model.impossible.has(lift.number) {
      []
    } else {
      [:box(lift.container)]
    }

    expect holders.map(job => job.subject) == expected
  }
}

test "the boxes to put back are those that are really waiting on the quay" (steps: List<Step>) {
  model = model_after(steps)
  outcome = model.history.replay()
  to_put_back = outcome.tasks
    .filter(task => task.action == :put_back)
    .map(task => task.container else panic("it's about a box"))
  expect Set.of(to_put_back) == model.waiting
  if outcome.can_close() {
    expect model.waiting.is_empty() and outcome.jobs.all(job => job.is_complete())
    expect model.piles.all(pile => pile.all(container => model.due.has(container)))
  }
}

test "a line pays only for its own list entries, and each buys one load or discharge at most" (
  steps: List<Step>,
) {
  history = model_after(steps).history
  all_jobs = history.replay().jobs
  var used = Set<Int>()
  for job in all_jobs {
    :line(charge) = job.cause else continue
    expect history.changes.any(change => {
      (change.sequence, change.line, change.container)
        == (charge.change, charge.line, charge.container)
    })

    if job.kind is :load | :discharge {
      expect job.is_on_box(charge.container) and not used.has(charge.change)
      used.add(charge.change)
    }
  }
}

test "the order that rows are read in makes no difference" (steps: List<Step>) {
  history = model_after(steps).history
  backward = History {
    ..history,
    changes: history.changes.reversed(),
    lifts: history.lifts.reversed(),
  }

  expect backward.replay() == history.replay()
}

fn total_of(history: History) -> Money {
  all_jobs = history.replay().jobs
  ["RED", "BLU"].sum(
    line => billing.items_for(line, rates, all_jobs).sum(item => Money(item.amount))
  )
}

// ## However badly the terminal works

fn is_listing(step: Step) -> Bool { step is :discharge(_) | :load(_, _, _) | :withdraw(_) }

test "once the lists are fixed, no amount of fumbling bills a box's extra moves twice" (
  lists: List<Step>,
  work: List<Step>,
) {
  steps = lists.filter(step => is_listing(step)) + work.filter(step => not is_listing(step))
  model = model_after(steps)
  billed = model.history.replay().jobs.filter(job => job.cause is :line(_))
  for name in boxes {
    container = story.container(name)
    extra = billed.count(job => job.is_on_box(container) and job.kind is not (:load | :discharge))

    // Only a box that was aboard on arrival can have been in the way through no fault of a crane.
    expect extra <= if model.arrived.has(container) { 1 } else { 0 }
  }
}

test "lines that have listed nothing pay nothing" (work: List<Step>) {
  expect total_of(model_after(work.filter(step => not is_listing(step))).history) == 0
}

// ## Putting mistakes right

fn is_mistaken(history: History, job: Job) -> Bool {
  job.cause is :terminal(:no_need)
    or history.lifts.any(lift => lift.is_mistake and job.has_lift(lift.number))
}

fn Job.has_lift(self, number: Int) -> Bool { @first == number or @second == number }

// Where the box's home was as the job began. The model's lifts are numbered in order of time.
fn home_before(history: History, all_jobs: [Job], job: Job) -> Slot? {
  ends = all_jobs
    .filter(other => other.subject == job.subject and not is_mistaken(history, other))
    .map(other => other.second else other.first)
  last = ends.filter(number => number < job.first).max()
    else return history.plan.first_where(box => job.is_on_box(box.container))?.slot
  history.lifts[last - 1].move.destination()
}

test "no line pays for a job that begins with its box astray, but to discharge it from the ship" (
  steps: List<Step>,
) {
  model = model_after(steps)
  (history, all_jobs) = (model.with_spoiled_marked(), model.history.replay().jobs)
  for job in all_jobs {
    home = home_before(history, all_jobs, job)
    if job.cause is :line(_) and history.lifts[job.first - 1].move.origin() != home {
      expect job.kind == :discharge and home is not none
    }
  }
}

// Lists the box for the other side and takes it there. Aboard, it has to be on top of that row.
fn Model.carry_across(edit self, box: BoxIndex, row: Row) {
  container = story.container(boxes[box])
  has_arrived = @arrived.has(container)
  if @is_aboard(container) {
    @list(box, if has_arrived { :discharge } else { :withdraw })
    @take_step(:take_off(row, is_left_ashore: false))
  } else {
    @list(box, if has_arrived { :withdraw } else { :load(slot_at(row, @piles[row].size)) })
    @take_step(:put_on(box, row))
  }
}

// This doesn't say where a box's home is.
test "whatever came before, a box's first mistake is undone for free if it's a load or a discharge" (
  steps: List<Step>,
  box: BoxIndex,
  row: Row,
) {
  var model = model_after(steps)
  container = story.container(boxes[box])
  if model.is_aboard(container) and model.piles[row].last() != container { return }

  model.carry_across(box, row)
  model.take_step(:admit)
  model.carry_across(box, row)
  own = model.history.replay().jobs.filter(job => job.is_on_box(container))
  marked = model.with_spoiled_marked()
  first = own.find_where(job => is_mistaken(marked, job)) else panic("one was just marked")
  if first == own.size - 2 and own[first].kind is :load | :discharge {
    expect own[first + 1].cause is :terminal(_)
  }
}

// ## Loads that the terminal spoils

// RED3 didn't arrive aboard.
const exported: BoxIndex = 4

type Twist = list(Row, Tier) | withdraw | lift(Row) | leave | other(Step)
type Twists = List<Twist> where 4 <= it.size <= 20

fn Model.step_for(self, twist: Twist) -> Step {
  match twist {
    :list(row, tier) => :load(exported, row, tier)
    :withdraw => :withdraw(exported)
    :leave => :leave(exported)
    :other(step) => step
    :lift(row) => {
      slot = @slot_of(story.container(boxes[exported])) else return :put_on(exported, row)
      if row == 0 { :shift(slot.row, 2) } else { :take_off(slot.row, is_left_ashore: row == 1) }
    }
  }
}

// This goes only by where the box really was, what its line had asked for, and the decisions.
test "a load counts as marked just while its box is left ashore, without having reached its slot" (
  twists: Twists,
) {
  var model = Model()
  for twist in twists {
    step = model.step_for(twist)
    if step == :admit { continue }

    model.take_step(step)
    all_jobs = model.history.replay().jobs
    expect all_jobs == model.with_spoiled_marked().replay().jobs
    for job in all_jobs.filter(job => job.kind == :load) {
      expect (job.cause is :terminal(:admitted)) == model.spoiled_loads().has(job.first)
    }
  }
}

// ## What an invoice gives away

fn in_next_bay(slot: Slot) -> Slot { Slot { ..slot, bay: 6 } }

fn renamed(container: Container) -> Container { "{container[..3]}Z{container[4..]}" }

// Adds another call's boxes and events to this one's, in the next bay and as TAN's. Their events
// take turns.
fn side_by_side(ours: History, theirs: History) -> History {
  History {
    plan: ours.plan + theirs.plan.map(box => Arrival {
      container: renamed(box.container),
      line: "TAN",
      slot: in_next_bay(box.slot),
    }),
    changes: ours.changes.map(change => Change { ..change, sequence: 2 * change.sequence })
      + theirs.changes.map(change => Change {
        sequence: 2 * change.sequence + 1,
        at: change.at,
        line: "TAN",
        container: renamed(change.container),
        order: if change.order is :load(slot) { :load(in_next_bay(slot)) } else { change.order },
      }),
    lifts: ours.lifts.map(lift => Lift {
      ..lift,
      number: 2 * lift.number,
      sequence: 2 * lift.sequence,
      decision: lift.decision.map(made => Receipt { ..made, sequence: 2 * made.sequence }),
    })
      + theirs.lifts.map(lift => Lift {
        ..lift,
        number: 2 * lift.number + 1,
        sequence: 2 * lift.sequence + 1,
        decision: lift.decision.map(made => Receipt { ..made, sequence: 2 * made.sequence + 1 }),
        container: renamed(lift.container),
        move: match lift.move {
          :on(to) => :on(in_next_bay(to))
          :off(from) => :off(in_next_bay(from))
          :shift(from, to) => :shift(in_next_bay(from), in_next_bay(to))
        },
      }),
  }
}

test "a line's invoice doesn't depend on another's lists for other stacks" (
  steps: List<Step>,
  elsewhere: List<Step>,
) {
  listed = side_by_side(model_after(steps).history, model_after(elsewhere).history)
  unlisted = History { ..listed, changes: listed.changes.filter(change => change.line != "TAN") }
  for line in ["RED", "BLU"] {
    expect billing.items_for(line, rates, listed.replay().jobs)
      == billing.items_for(line, rates, unlisted.replay().jobs)
  }
}

// ## Loads of boxes that the plan has since gained

type ArrivedIndex = Int where 0 <= it < 4

// Adds an entry of TAN's, which no route would accept under this plan.
fn Model.list_for_tan(edit self, container: Container, order: Order) {
  change = Change { sequence: @next_sequence(), at: Moment.epoch(), line: "TAN", container, order }
  @history.changes.push(change)
}

test "a load that's listed for a box in the plan changes nothing, if nothing is over its slot" (
  rounds: List<(List<Step>, ArrivedIndex, List<Step>)>,
) {
  var model = Model()
  for (before, box, during) in rounds {
    container = story.container(boxes[box])
    for step in before { model.take_step(step) }
    if not model.due.has(container) { continue }

    model.list_for_tan(container, :load(in_next_bay(slot_at(0, 0))))
    for step in during {
      if step != :discharge(box) and step != :withdraw(box) { model.take_step(step) }
    }

    model.list_for_tan(container, :withdraw)
  }

  listed = model.history
  unlisted = History { ..listed, changes: listed.changes.filter(change => change.line != "TAN") }
  expect listed.replay() == unlisted.replay()
}

// The slot is under one end of a pile, so no box ever stands exactly there.
test "and otherwise it only costs what asking for that slot for some other box would" (
  steps: [List<Step>; 3],
  box: ArrivedIndex,
  row: Row,
  tier: Tier,
) {
  (aboard, other) = (story.container(boxes[box]), story.container("TAN1"))
  var model = Model()
  for stage, some_steps in steps {
    if stage == 1 {
      model.list_for_tan(aboard, :load(Slot { bay: 3, row, tier }))
    }

    if stage == 2 { model.list_for_tan(aboard, :withdraw) }
    for step in some_steps {
      is_about_it = step == :discharge(box) or step == :withdraw(box)
      if step != :admit and (stage == 2 or not is_about_it) { model.take_step(step) }
    }
  }

  var twin = copy model.history
  for edit change in twin.changes {
    if change.line == "TAN" { change.container = other }
  }

  (ours, theirs) = (model.history.replay().jobs, twin.replay().jobs)
  expect ours.size == theirs.size
  for index, job in ours {
    cause = story.describe_cause(job.cause)
    if job.is_on_box(aboard) {
      expect not cause.starts_with("TAN")
    } else {
      expect cause == story.describe_cause(theirs[index].cause).replace("TAN1", boxes[box])
    }
  }
}

// ## Digging for one box

fn with_covers(laid: [Cover], steps: [Text]) -> History {
  History { ..story.history(steps.map(step => step[..])), covers: copy laid }
}

// RED wants one box off, or wants its slot. A crane then goes for every box from the top down, and
// opens the covers once it has cleared the deck.
fn dig(laid: [Cover], piled: [Slot], wanted: Int, is_for_slot: Bool) -> History {
  names =
    List.filled_by(piled.size, i => if i == wanted and not is_for_slot { "RED0" } else { "BLU{i}" })
  var steps = List<Text>(), in_hold = List<Text>()
  for i, slot in piled { steps.push("arrives {names[i]} {slot}") }
  steps.push(if is_for_slot { "load RED0 {piled[wanted]}" } else { "discharge RED0" })
  for i, slot in reverse piled {
    step = "off {names[i]} {slot}"
    if slot.tier >= 70 { steps.push(step) } else { in_hold.push(step) }
  }

  steps += laid.map(cover => "open {cover.name}") + in_hold
  if is_for_slot and piled[wanted].tier >= 70 { steps += laid.map(cover => "close {cover.name}") }
  if is_for_slot { steps.push("on RED0 {piled[wanted]}") }
  with_covers(laid, steps)
}

// This doesn't say what's in whose way. It leaves out one lift, and sees if the work gets done.
fn expect_just_needed_moves_billed(laid: [Cover], piled: [Slot], is_for_slot: Bool) {
  for wanted in 0..piled.size {
    whole = dig(laid, piled, wanted, is_for_slot)
    outcome = whole.replay()
    expect outcome.unexplained.is_empty()
    for job in outcome.jobs {
      if job.kind is not (:restow | :hatch) { continue }
      var rest = copy whole
      rest.lifts.retain(lift => lift.number != job.first)
      rest.cover_lifts.retain(lift => lift.number != job.first)
      stuck = rest.replay().unexplained
      expect (job.cause is :line(_)) == stuck.any(lift => lift.container == story.container("RED0"))
    }
  }
}

// ## Boxes of both sizes

type Bay = Int where 1 <= it <= 7
type Bays = List<Bay> where 2 <= it.size <= 10

// The 20-foot lengths that a box takes up, each as a bay and a row.
fn cells_at(bay: Int, row: Int) -> List<(Int, Int)> {
  if bay % 2 == 0 { [(bay - 1, row), (bay + 1, row)] } else { [(bay, row)] }
}

fn Slot.shares_stack(self, other: Slot) -> Bool {
  cells_at(@bay, @row).any(cell => cells_at(other.bay, other.row).has(cell))
}

// Lowers a box into each of these bays of one row in turn, and returns where they come to rest.
fn piled_up(bays: [Bay]) -> List<Slot> {
  var piled = List<Slot>()
  for bay in bays {
    floor = Slot { bay, row: 1, tier: 0 }
    top = piled.filter(slot => slot.shares_stack(floor)).map(slot => slot.tier).max() else 0
    piled.push(Slot { ..floor, tier: top + 2 })
  }

  piled
}

test "a line pays to move just the boxes that its work can't be done without moving" (
  bays: Bays,
  is_for_slot: Bool,
) {
  expect_just_needed_moves_billed([], piled_up(bays), is_for_slot)
}

// ## Hatch covers

type Rows = List<Row> where 1 <= it.size <= 3
type Layout = List<(Bay, Rows)> where 2 <= it.size <= 6

fn Cover.meets(self, bay: Int, row: Int) -> Bool {
  @rows.any(own => cells_at(@bay, own).any(cell => cells_at(bay, row).has(cell)))
}

// Leaves out each cover that overlaps an earlier one, which a plan can't have.
fn covers_in(layout: Layout) -> List<Cover> {
  var laid = List<Cover>()
  for (bay, rows) in layout {
    cover = Cover { name: "H{laid.size}", bay, rows: Set.of(rows).map(row => slots.TwoDigits(row)) }
    overlaps = laid.any(earlier => rows.any(row => earlier.meets(bay, row)))
    expect covers.has_overlap(laid + [cover]) == overlaps
    if not overlaps { laid.push(cover) }
  }

  laid
}

data Place { bay: Bay, row: Row, is_on_deck: Bool }
type Places = List<Place> where 4 <= it.size <= 10

// Where a box that's lowered into the place comes to rest.
fn Place.slot_among(self, piled: [Slot]) -> Slot {
  floor = Slot { bay: @bay, row: @row, tier: if @is_on_deck { 70 } else { 0 } }
  under = piled.filter(slot => slot.shares_stack(floor) and (slot.tier >= 70) == @is_on_deck)
  Slot { ..floor, tier: under.map(slot => slot.tier + 1).max() else floor.tier }
}

// Returns them from the bottom up.
fn stowed(places: [Place]) -> List<Slot> {
  var piled = List<Slot>()
  for place in places { piled.push(place.slot_among(piled)) }
  piled.sorted_by(slot => slot.tier)
}

// Raises the boxes in the hold, so that the highest are in its top tier.
fn raised(piled: [Slot]) -> List<Slot> {
  top = piled.map(slot => slot.tier).filter(tier => tier < 70).max() else return copy piled
  piled.map(slot => if slot.tier < 70 { Slot { ..slot, tier: slot.tier + 69 - top } } else { slot })
}

test "a line pays for just the covers and the boxes that its work can't be done without moving" (
  layout: Layout,
  places: Places,
  is_for_slot: Bool,
) {
  set_time_limit(120s)
  laid = covers_in(layout)
  piled = if each(false, true) { raised(stowed(places)) } else { stowed(places) }
  expect_just_needed_moves_billed(laid, piled, is_for_slot)
}

// Each is recorded whether it's possible or not. A box with no place goes to the quay.
type Attempt = carry(BoxIndex, Place?) | open(Row) | close(Row)
type Attempts = List<Attempt> where 10 <= it.size <= 25

// What's really on a ship that has covers.
type Hull { laid: List<Cover>, aboard: Map<Int, Slot> = Map(), open: Set<Text> = Set() }

fn Hull.problem_carrying(self, others: [Slot], from: Slot?, to: Slot?) -> Problem? {
  ends = [from, to].filter_map(end => end)
  if ends.any(end => others.any(other => other.shares_stack(end) and other.tier > end.tier)) {
    return :under_another_box
  }

  closed = @laid.filter(cover => not @open.has(cover.name))
  if ends.any(end => end.tier < 70 and closed.any(cover => cover.meets(end.bay, end.row))) {
    return :cover_closed
  }

  slot = try to
  is_open = @laid.any(cover => @open.has(cover.name) and cover.meets(slot.bay, slot.row))
  if slot.tier >= 70 and is_open { :cover_open } else { none }
}

// Makes the lift if it can be made. Returns it as a story's step, with what stopped it.
fn Hull.attempt(edit self, attempt: Attempt) -> (Text, Problem?)? {
  match attempt {
    :carry(box, place) => {
      others = @aboard.filter_map((other, slot) => if other == box { none } else { some(slot) })
      (from, to) = (copy @aboard.get(box), place.map(found => found.slot_among(others)))
      step = match try Move.between(from, to) {
        :on(slot) => "on BLU{box} {slot}"
        :off(slot) => "off BLU{box} {slot}"
        :shift(start, end) => "shift BLU{box} {start} {end}"
      }

      if @problem_carrying(others, from, to) is some(problem) { return (step, problem) }
      @aboard.swap_remove(box)
      if to is some(slot) { @aboard[box] = slot }
      (step, none)
    }
    :open(index) => {
      step = "open H{index}"
      cover = @laid.get(index) else return (step, :no_such_cover)
      if @open.has(cover.name) { return (step, :cover_open) }
      if @aboard.any((_, slot) => slot.tier >= 70 and cover.meets(slot.bay, slot.row)) {
        return (step, :under_another_box)
      }

      @open.add(cover.name)
      (step, none)
    }
    :close(index) => {
      step = "close H{index}"
      cover = @laid.get(index) else return (step, :no_such_cover)
      if not @open.has(cover.name) { return (step, :cover_closed) }
      @open.swap_remove(cover.name)
      (step, none)
    }
  }
}

test "each lift among covers gets the problem that would really stop it, and open covers remain" (
  layout: Layout,
  arrivals: [Place; 3],
  attempts: Attempts,
) {
  var hull = Hull { laid: covers_in(layout) }, steps = List<Text>()
  for box, slot in stowed(arrivals) {
    hull.aboard[box] = slot
    steps.push("arrives BLU{box} {slot}")
  }

  var expected = List<(Int, Problem)>()
  for attempt in attempts {
    (step, problem) = hull.attempt(attempt) else continue
    steps.push(step)
    if problem is some(found) { expected.push((steps.size - arrivals.size, found)) }
  }

  outcome = with_covers(hull.laid, steps).replay()
  expect outcome.unexplained.map(found => (found.lift, found.problem)) == expected
  expect Set.of(outcome.tasks.filter_map(task => "{try task.cover}")) == hull.open
}

test "covers that nothing is on or under change no job and no task" (steps: List<Step>) {
  history = history_after(steps)
  laid = [Cover { name: "A", bay: 2, rows: [3, 4] }, Cover { name: "B", bay: 5, rows: [0, 1, 2] }]
  expect History { ..history, covers: copy laid[..] }.replay() == history.replay()
}
