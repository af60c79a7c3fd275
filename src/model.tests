// Compares the ledger with a model that starts again from the original policy each time, and prices
// one day at a time. The model calls nothing of the library's.
import time { Date }
import ./ledger { Endorsement, Ledger, Policy }
import ./period { Period }
import ./policy { Change, Version }
import ./samples

// There are few days and names, so that endorsements often meet.
const term_days = 7
type Day = Int where 0 <= it < term_days
type VehicleId = car | van
type Person = ann | bob
type VehicleClass = sedan | cargo
type PersonClass = standard | young

table Limit | coverage: Str | label: Str | factor_in_10_000ths: Int {
  low       | "liability"   | "100k"     | 10_000
  mid       | "liability"   | "300k"     | 15_000
  high      | "liability"   | "500k"     | 20_000
  basic     | "collision"   | "20k"      | 10_000
  full      | "collision"   | "50k"      | 12_345
}

type Step =
  | add_vehicle(VehicleId, VehicleClass, Person)
  | remove_vehicle(VehicleId)
  | reclassify_vehicle(VehicleId, VehicleClass)
  | assign_driver(VehicleId, Person)
  | add_driver(Person, PersonClass)
  | remove_driver(Person)
  | reclassify_driver(Person, PersonClass)
  | add_coverage(Limit)
  | remove_coverage(Limit)
  | set_limit(Limit)

type Request { day: Day, first: Step, second: Step? }

fn Request.steps(self) -> List<Step> {
  if @second is some(second) { [@first, second] } else { [@first] }
}

// The model's policy is a set of facts, such as "class of van" is "cargo".
type Facts = Map<Text, Text>

fn issued_facts() -> Facts {
  Facts.of_pairs([
    ("class of ann", "standard"),
    ("class of car", "sedan"),
    ("driver of car", "ann"),
    ("class of van", "cargo"),
    ("driver of van", "ann"),
    ("liability", "100k"),
  ])
}

fn makes_sense(facts: Facts, step: Step) -> Bool {
  match step {
    :add_vehicle(vehicle, _, person) =>
      not facts.has("class of {vehicle.name}") and facts.has("class of {person.name}")
    :remove_vehicle(vehicle) | :reclassify_vehicle(vehicle, _) =>
      facts.has("class of {vehicle.name}")
    :assign_driver(vehicle, person) =>
      facts.has("class of {vehicle.name}") and facts.has("class of {person.name}")
    :add_driver(person, _) => not facts.has("class of {person.name}")
    :remove_driver(person) =>
      facts.has("class of {person.name}") and not facts.any((_, value) => value == person.name)
    :reclassify_driver(person, _) => facts.has("class of {person.name}")
    :add_coverage(limit) => not facts.has(limit.coverage)
    :remove_coverage(limit) | :set_limit(limit) => facts.has(limit.coverage)
  }
}

// A value of none removes the fact.
fn effects(step: Step) -> List<(Text, Text?)> {
  match step {
    :add_vehicle(vehicle, class, person) => [
      ("class of {vehicle.name}", class.name),
      ("driver of {vehicle.name}", person.name),
    ]
    :remove_vehicle(vehicle) => [
      ("class of {vehicle.name}", none),
      ("driver of {vehicle.name}", none),
    ]
    :reclassify_vehicle(vehicle, class) => [("class of {vehicle.name}", class.name)]
    :assign_driver(vehicle, person) => [("driver of {vehicle.name}", person.name)]
    :add_driver(person, class) | :reclassify_driver(person, class) => [
      ("class of {person.name}", class.name),
    ]
    :remove_driver(person) => [("class of {person.name}", none)]
    :add_coverage(limit) | :set_limit(limit) => [(limit.coverage, limit.label)]
    :remove_coverage(limit) => [(limit.coverage, none)]
  }
}

fn facts_after(facts: Facts, request: Request) -> Facts? {
  var next = copy facts
  for step in request.steps() {
    if not makes_sense(next, step) { return none }
    for (name, value) in effects(step) {
      if value is some(text) { next[name] = text } else { next.swap_remove(name) }
    }
  }

  next
}

table base_cents(class: Str, coverage: Str) -> Int {
  "sedan" | "liability" => 365_00
  "cargo" | "liability" => 730_00
  "sedan" | _           => 100_01
  _       | _           => 333_33
}

fn rate_in_cents(facts: Facts) -> Int {
  var cents = 0
  for vehicle in VehicleId.all {
    class = facts.get("class of {vehicle.name}") else continue
    driver = facts["driver of {vehicle.name}"]
    tenths = if facts["class of {driver}"] == "young" { 15 } else { 10 }
    for limit in Limit.all {
      if facts.get(limit.coverage) == limit.label {
        cents += (base_cents(class, limit.coverage) * tenths * limit.factor_in_10_000ths + 50_000)
          / 100_000
      }
    }
  }

  cents
}

// Requests are known by their positions in the order received.
type Outcome { days: List<Facts> = [], applied: List<Int> = [], set_aside: List<Int> = [] }

fn replay(requests: [Request]) -> Outcome {
  var outcome = Outcome {}, facts = issued_facts()
  for day in 0..term_days {
    for position, request in requests {
      if request.day != day { continue }
      if facts_after(facts, request) is some(next) {
        facts = next
        outcome.applied.push(position)
      } else {
        outcome.set_aside.push(position)
      }
    }

    outcome.days.push(facts)
  }

  outcome
}

fn Outcome.price_in_cents(self) -> Int {
  exact = @days.sum(facts => rate_in_cents(facts))
  exact / term_days + if exact % term_days * 2 >= term_days { 1 } else { 0 }
}

fn values_set(request: Request) -> Facts {
  var values = Facts()
  for (name, value) in request.steps().flat_map(effects) {
    if value is some(text) { values[name] = text }
  }

  values
}

// Pairs each request with every newer one, dated before it, that it goes against.
fn overwrites(requests: [Request], applied: [Int]) -> List<Text> {
  var pairs = List<Text>()
  for at, position in applied {
    for name, value in values_set(requests[position]) {
      newest =
        applied[..at].filter(other => values_set(requests[other]).has(name)).max() else continue
      if newest > position and values_set(requests[newest])[name] != value {
        pairs.push("{position} {newest}")
      }
    }
  }

  pairs
}

// The rest translates between the model and the library.

fn date_of(day: Int) -> Date { samples.day("01-0{day + 1}") }

fn change_of(step: Step) -> Change {
  match step {
    :add_vehicle(vehicle, class, person) =>
      samples.add_vehicle(vehicle.name, class.name, person.name)
    :remove_vehicle(vehicle) => :remove_vehicle(vehicle.name)
    :reclassify_vehicle(vehicle, class) => samples.reclassify_vehicle(vehicle.name, class.name)
    :assign_driver(vehicle, person) => samples.assign_driver(vehicle.name, person.name)
    :add_driver(person, class) => samples.add_driver(person.name, class.name)
    :remove_driver(person) => :remove_driver(person.name)
    :reclassify_driver(person, class) => samples.reclassify_driver(person.name, class.name)
    :add_coverage(limit) => samples.add_coverage(limit.coverage, limit.label)
    :remove_coverage(limit) => :remove_coverage(limit.coverage)
    :set_limit(limit) => samples.set_limit(limit.coverage, limit.label)
  }
}

fn facts_of(version: Version) -> Facts {
  var facts = Facts()
  for _, driver in version.drivers { facts["class of {driver.id}"] = driver.class }
  for _, coverage in version.coverages { facts[coverage.id] = coverage.limit }
  for _, vehicle in version.vehicles {
    facts["class of {vehicle.id}"] = vehicle.class
    facts["driver of {vehicle.id}"] = vehicle.driver
  }

  facts
}

fn ids_of(positions: [Int]) -> List<Text> { positions.map(position => "{position}") }

fn expect_agreement(book: Ledger, requests: [Request]) {
  outcome = replay(requests)
  stretches = book.timeline.stretches()
  for day, facts in outcome.days {
    covering =
      stretches.filter(stretch => stretch.period.start <= date_of(day) < stretch.period.end)
    expect covering.size == 1
    expect facts_of(covering[0].version.value) == facts
    expect covering[0].rate.units == rate_in_cents(facts)
  }

  billed = book.original_premium + book.adjustments.sum(adjustment => adjustment.amount)
  expect billed.units == outcome.price_in_cents()
  expect stretches.sum(stretch => stretch.price) == billed

  var set_aside = List<Text>(), overwriting = List<Text>()
  for conflict in book.conflicts() {
    match conflict.reason {
      :set_aside(_) => set_aside.push(conflict.endorsement)
      :overwrites(clash) => overwriting.push("{conflict.endorsement} {clash.backdated}")
    }
  }

  expect set_aside == ids_of(outcome.set_aside)
  expect overwriting == overwrites(requests, outcome.applied)
}

test "after each endorsement, the ledger is as if all had been reported on time" (
  requests: List<Request>,
) {
  term = Period { start: date_of(0), end: date_of(term_days) }
  var book = Ledger.new(samples.tables(), Policy { ..samples.issued(), term })
  for position, request in requests {
    effective = date_of(request.day)
    changes = request.steps().map(change_of)
    adjustment = book.endorse(Endorsement { id: "{position}", effective, changes })
    expect_agreement(book, requests[..=position])

    (before, after) = (replay(requests[..position]), replay(requests[..=position]))
    expect adjustment.set_aside
      == ids_of(after.set_aside.filter(other => not before.set_aside.has(other)))
    expect adjustment.restored == ids_of(after.applied.filter(other => before.set_aside.has(other)))
    for day in 0..term_days {
      rates = (rate_in_cents(before.days[day]), rate_in_cents(after.days[day]))
      repriced = adjustment.repricings
        .filter(line => line.period.start <= date_of(day) < line.period.end)
        .map(line => (line.old_rate.units, line.new_rate.units))
      expect if rates.0 == rates.1 { repriced.is_empty() } else { repriced == [rates] }
    }
  }
}
