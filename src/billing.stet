// What a line pays.
import json { Json }
import sql { Row }
import ./causes { Ground }
import ./jobs { Job, Kind }
import ./names { Container, CoverName, LineCode }

// In the terminal's one currency.
pub type Money = Decimal(2)
pub type Rate = Money where 0 <= it <= 1_000_000

// What a line pays for each job of a call. A shift moves a box within the ship, and a restow takes
// it off and puts it back. A hatch job opens a cover and closes it.
pub data Rates is Json, Row {
  discharge: Rate,
  load: Rate,
  shift: Rate,
  restow: Rate,
  hatch: Rate = 0,
}

// A box that was left ashore took the one lift that a discharge does.
fn Rates.price(self, kind: Kind) -> Rate {
  match kind {
    :discharge | :left_ashore => @discharge
    :load => @load
    :shift => @shift
    :restow => @restow
    :hatch => @hatch
    :wrong_load => panic("a wrong load is always the terminal's")
  }
}

// One job on an invoice. `for_container` is the line's own box, whose listing caused the job.
pub data Item is Json, Row {
  kind: Kind,
  container: Container?,
  cover: CoverName? = none,  // A hatch job has this in place of `container`.
  first_lift: Int,
  second_lift: Int?,
  reason: Ground,
  for_container: Container,
  amount: Rate,
}

spec fn is_owed_by(job: Job, line: LineCode) -> Bool {
  job.cause is :line(charge) and charge.line == line and job.is_complete()
}

spec fn Item.describes(self, job: Job) -> Bool {
  (@kind, @first_lift, @second_lift) == (job.kind, job.first, job.second)
    and match job.subject {
      :box(container) => @container == container and @cover is none
      :cover(name) => @cover == name and @container is none
    }
    and job.cause is :line(charge)
    and (@reason, @for_container) == (charge.ground, charge.container)
}

pub fn items_for(line: LineCode, rates: Rates, all_jobs: [Job]) -> List<Item> {
  // A line pays for each finished job that it caused, and never for the terminal's or another
  // line's.
  claim result.size == all_jobs.count(job => is_owed_by(job, line))
  claim every job in all_jobs {
    if is_owed_by(job, line) { result.any(item => item.describes(job)) }
  }

  claim every item in result {
    any job in all_jobs { is_owed_by(job, line) and item.describes(job) }
  }

  // No job is on it twice.
  claim every number: Int {
    result.count(item => item.first_lift == number)
      == all_jobs.count(job => is_owed_by(job, line) and job.first == number)
  }

  claim every item in result {
    match item.kind {
      :discharge | :left_ashore => item.amount == rates.discharge
      :load => item.amount == rates.load
      :shift => item.amount == rates.shift
      :restow => item.amount == rates.restow and item.second_lift is not none
      :hatch => item.amount == rates.hatch and item.second_lift is not none
      :wrong_load => false
    }
  }

  all_jobs.filter_map(job => item_for(line, rates, job))
}

fn item_for(line: LineCode, rates: Rates, job: Job) -> Item? {
  :line(charge) = job.cause else return none
  if charge.line != line or not job.is_complete() { return none }
  Item {
    kind: job.kind,
    container: job.subject.container(),
    cover: job.subject.cover_name(),
    first_lift: job.first,
    second_lift: job.second,
    reason: charge.ground,
    for_container: charge.container,
    amount: rates.price(job.kind),
  }
}

pub data Invoice is Json { line: LineCode, is_final: Bool, total: Money, items: List<Item> }

pub fn Invoice.new(line: LineCode, is_final: Bool, take items: List<Item>) -> Invoice {
  claim result.line == line and result.is_final == is_final and result.items == old items
  claim result.total == result.items.sum(item => Money(item.amount))

  Invoice { line, is_final, total: items.sum(item => Money(item.amount)), items }
}

pub data LineRates is Row { line: LineCode, rates: Rates }

// Each line's invoice for these jobs. These are both what's shown and what's saved at closing.
pub fn drafts(lines: [LineRates], all_jobs: [Job]) -> List<Invoice> {
  claim result.size == lines.size
  claim every i, party in lines {
    result[i].line == party.line
      and not result[i].is_final
      and result[i].items == items_for(party.line, party.rates, all_jobs)
      and result[i].total == result[i].items.sum(item => Money(item.amount))
  }

  lines.map(
    party => Invoice(party.line, is_final: false, items_for(party.line, party.rates, all_jobs))
  )
}
