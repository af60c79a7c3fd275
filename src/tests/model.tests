// Compares the ledger with a model that starts again from the original policy each time, and prices
// one day at a time. The model calls nothing of the library's.
import time { Date }
import ../conflicts { Conflict }
import ../ledger { Adjustment, Endorsement, Ledger, Policy }
import ../period { Period }
import ../policy { Change, Version }
import ../rating { Money }
import ./samples

// There are few days and names, so that endorsements often meet. In a term with an even number of
// days, a price can fall on half a cent.
const longest_term = 8
type TermDays = Int where 1 <= it <= longest_term
type Day = Int where 0 <= it < longest_term
type VehicleId = car | van
type Person = ann | bob
type VehicleClass = sedan | cargo
type PersonClass = standard | young

table Limit | coverage: Str | label: Str | factor_in_10_000ths: Int {
  low       | "liability"   | "100k"     | 10_000
  mid       | "liability"   | "300k"     | 15_000
  high      | "liability"   | "500k"     | 20_000
  basic     | "collision"   | "20k"      | 10_000
  full      | "collision"   | "50k"      | 12_345
}

type Step =
  | add_vehicle(VehicleId, VehicleClass, Person)
  | remove_vehicle(VehicleId)
  | reclassify_vehicle(VehicleId, VehicleClass)
  | assign_driver(VehicleId, Person)
  | add_driver(Person, PersonClass)
  | remove_driver(Person)
  | reclassify_driver(Person, PersonClass)
  | add_coverage(Limit)
  | remove_coverage(Limit)
  | set_limit(Limit)

type Request { day: Int, steps: List<Step> }

// The model's policy is a set of facts, such as "the class of vehicle van" is "cargo".
type Facts = Map<Text, Text>

fn VehicleId.class_fact(self) -> Text { "the class of vehicle {@name}" }
fn VehicleId.driver_fact(self) -> Text { "the driver of vehicle {@name}" }
fn Person.class_fact(self) -> Text { "the class of driver {@name}" }
fn Limit.fact(self) -> Text { "the {@coverage} limit" }

fn issued_facts() -> Facts {
  Facts.of_pairs([
    ("the class of driver ann", "standard"),
    ("the class of vehicle car", "sedan"),
    ("the driver of vehicle car", "ann"),
    ("the class of vehicle van", "cargo"),
    ("the driver of vehicle van", "ann"),
    ("the liability limit", "100k"),
  ])
}

// Something that a step needs to be on the policy, or to be off it.
type Need { item: Text, fact: Text, is_on: Bool }

fn VehicleId.need(self, is_on: Bool) -> Need {
  Need { item: "vehicle {@name}", fact: @class_fact(), is_on }
}

fn Person.need(self, is_on: Bool) -> Need {
  Need { item: "driver {@name}", fact: @class_fact(), is_on }
}

fn Limit.need(self, is_on: Bool) -> Need {
  Need { item: "coverage {@coverage}", fact: @fact(), is_on }
}

fn needs(step: Step) -> List<Need> {
  match step {
    :add_vehicle(vehicle, _, person) => [vehicle.need(is_on: false), person.need(is_on: true)]
    :remove_vehicle(vehicle) | :reclassify_vehicle(vehicle, _) => [vehicle.need(is_on: true)]
    :assign_driver(vehicle, person) => [vehicle.need(is_on: true), person.need(is_on: true)]
    :add_driver(person, _) => [person.need(is_on: false)]
    :remove_driver(person) | :reclassify_driver(person, _) => [person.need(is_on: true)]
    :add_coverage(limit) => [limit.need(is_on: false)]
    :remove_coverage(limit) | :set_limit(limit) => [limit.need(is_on: true)]
  }
}

// Why a step makes no sense, as an underwriter reads it.
type Objection { words: Text }

fn check_sense(facts: Facts, step: Step) {
  for need in needs(step) {
    if facts.has(need.fact) != need.is_on {
      state = if need.is_on { "not" } else { "already" }
      fail Objection { words: "{need.item} is {state} on the policy" }
    }
  }

  :remove_driver(person) = step else return
  for vehicle in VehicleId.all {
    if facts.get(vehicle.driver_fact()) == person.name {
      fail Objection { words: "driver {person.name} is still assigned to vehicle {vehicle.name}" }
    }
  }
}

// A value of none removes the fact.
fn effects(step: Step) -> List<(Text, Text?)> {
  match step {
    :add_vehicle(vehicle, class, person) => [
      (vehicle.class_fact(), class.name),
      (vehicle.driver_fact(), person.name),
    ]
    :remove_vehicle(vehicle) => [(vehicle.class_fact(), none), (vehicle.driver_fact(), none)]
    :reclassify_vehicle(vehicle, class) => [(vehicle.class_fact(), class.name)]
    :assign_driver(vehicle, person) => [(vehicle.driver_fact(), person.name)]
    :add_driver(person, class) | :reclassify_driver(person, class) => [
      (person.class_fact(), class.name),
    ]
    :remove_driver(person) => [(person.class_fact(), none)]
    :add_coverage(limit) | :set_limit(limit) => [(limit.fact(), limit.label)]
    :remove_coverage(limit) => [(limit.fact(), none)]
  }
}

fn facts_after(facts: Facts, steps: [Step]) -> Facts fails Objection {
  var next = copy facts
  for step in steps {
    check_sense(next, step)
    for (name, value) in effects(step) {
      if value is some(text) { next[name] = text } else { next.swap_remove(name) }
    }
  }

  next
}

table base_cents(class: Str, coverage: Str) -> Int {
  "sedan" | "liability" => 365_00
  "cargo" | "liability" => 730_00
  "sedan" | _           => 100_01
  _       | _           => 333_33
}

fn rate_in_cents(facts: Facts) -> Int {
  var cents = 0
  for vehicle in VehicleId.all {
    class = facts.get(vehicle.class_fact()) else continue
    driver = facts[vehicle.driver_fact()]
    tenths = if facts["the class of driver {driver}"] == "young" { 15 } else { 10 }
    for limit in Limit.all {
      if facts.get(limit.fact()) == limit.label {
        cents += (base_cents(class, limit.coverage) * tenths * limit.factor_in_10_000ths + 50_000)
          / 100_000
      }
    }
  }

  cents
}

// Requests are known by their positions in the order received, and those of one day apply in the
// map's order. A withdrawn one is just left out.
type Requests = Map<Int, Request>

// A replacement that keeps the day stands in the old one's place, and any other goes last.
fn with_replacement(requests: Requests, target: Int, position: Int, request: Request) -> Requests {
  var next = Requests()
  for other, standing in requests {
    if other != target {
      next[other] = standing
    } else if standing.day == request.day {
      next[position] = request
    }
  }

  if not next.has(position) { next[position] = request }
  next
}

type Outcome {
  days: List<Facts> = [],
  applied: List<Int> = [],
  set_aside: List<Int> = [],
  conflicts: List<Finding> = [],
}

type Finding { position: Int, words: Text, left_off: List<Text> = [] }

fn replay(requests: Requests, term_days: Int) -> Outcome {
  var outcome = Outcome {}, facts = issued_facts()
  for day in 0..term_days {
    for position, request in requests {
      if request.day != day { continue }
      heading = "{position} on {date_of(day)}"
      facts = facts_after(facts, request.steps) catch objection {
        outcome.set_aside.push(position)
        outcome.conflicts.push(Finding {
          position,
          words: "{heading}: set aside, because {objection.words}",
        })

        continue
      }

      reused = reused_ids(requests, outcome.applied, position)
      for words in reused + overwrites(requests, outcome.applied, position) {
        outcome.conflicts.push(Finding { position, words: "{heading}: applied, but {words}" })
      }

      outcome.applied.push(position)
    }

    outcome.days.push(facts)
  }

  for edit finding in outcome.conflicts {
    if not outcome.set_aside.has(finding.position) { continue }
    request = requests[finding.position]
    for need in request.steps.flat_map(needs) {
      if not need.is_on
          and (not outcome.days[request.day].has(need.fact) or is_swapped(request, need)) {
        finding.left_off.push_unique(need.item)
      }
    }
  }

  outcome
}

// Whether the request removes a vehicle or driver, and then makes this addition of it.
fn is_swapped(request: Request, addition: Need) -> Bool {
  removal =
    request.steps.find_where(step => effects(step).has((addition.fact, none))) else return false
  not addition.item.starts_with("coverage")
    and request.steps[removal..].flat_map(needs).has(addition)
}

// The sum of the rates on the period's days.
fn Outcome.cent_days(self, days: Period) -> Int {
  @days[day_of(days.start)..day_of(days.end)].sum(facts => rate_in_cents(facts))
}

fn Outcome.price_in_cents(self) -> Int {
  exact = @days.sum(facts => rate_in_cents(facts))
  exact / @days.size + if exact % @days.size * 2 >= @days.size { 1 } else { 0 }
}

// The vehicles and drivers that a request refers to, in the order in which it first does.
fn references(request: Request) -> List<Need> {
  var found = List<Need>(), added = List<Text>()
  for need in request.steps.flat_map(needs) {
    if need.item.starts_with("coverage") { continue }
    if not need.is_on { added.push(need.item) }
    if not added.has(need.item) { found.push_unique(need) }
  }

  found
}

// Says what a request refers to that a backdated one removed.
fn reused_ids(requests: Requests, applied: [Int], position: Int) -> List<Text> {
  backdated = applied.filter(other => other > position)
  references(requests[position]).filter_map(need => {
    remover = try backdated.last_where(
      other => requests[other].steps.flat_map(effects).has((need.fact, none))
    )
    adder = applied.last_where(other => requests[other].steps.flat_map(needs)
        .has(Need { ..need, is_on: false }))
      else panic("it's on the policy again")
    "it refers to {need.item}, which backdated {remover} removed and {adder} then added again"
  })
}

fn values_set(request: Request) -> Facts {
  var values = Facts()
  for (name, value) in request.steps.flat_map(effects) {
    if value is some(text) { values[name] = text } else { values.swap_remove(name) }
  }

  values
}

// Says where a request goes against a newer one that was applied before it. That's the one whose
// value it replaces, or else the newest.
fn overwrites(requests: Requests, applied: [Int], position: Int) -> List<Text> {
  var found = List<Text>()
  for name, value in values_set(requests[position]) {
    setters = applied.filter(other => values_set(requests[other]).has(name))
    for candidate in [setters.last(), setters.max()] {
      other = candidate else continue
      backdated = values_set(requests[other])[name]
      if other > position and backdated != value {
        found.push("it sets {name} to {value} where backdated {other} set it to {backdated}")
        break
      }
    }
  }

  found
}

// A long list of random steps hardly ever makes sense. So a careful writer leaves out those that
// make none for the policy as it's known when they write.
type Draft { day: Day, steps: List<Step>, is_careful: Bool }

fn Draft.request(self, known: Outcome) -> Request {
  day = @day % known.days.size
  if not @is_careful { return Request { day, steps: @steps } }
  var facts = known.days[day], steps = List<Step>()
  for step in @steps {
    facts = facts_after(facts, [step]) catch _ { continue }
    steps.push(step)
  }

  Request { day, steps }
}

// The rest translates between the model and the library.

fn date_of(day: Int) -> Date { samples.day("01-0{day + 1}") }
fn day_of(date: Date) -> Int { date.day - 1 }

fn change_of(step: Step) -> Change {
  match step {
    :add_vehicle(vehicle, class, person) =>
      samples.add_vehicle(vehicle.name, class.name, person.name)
    :remove_vehicle(vehicle) => :remove_vehicle(vehicle.name)
    :reclassify_vehicle(vehicle, class) => samples.reclassify_vehicle(vehicle.name, class.name)
    :assign_driver(vehicle, person) => samples.assign_driver(vehicle.name, person.name)
    :add_driver(person, class) => samples.add_driver(person.name, class.name)
    :remove_driver(person) => :remove_driver(person.name)
    :reclassify_driver(person, class) => samples.reclassify_driver(person.name, class.name)
    :add_coverage(limit) => samples.add_coverage(limit.coverage, limit.label)
    :remove_coverage(limit) => :remove_coverage(limit.coverage)
    :set_limit(limit) => samples.set_limit(limit.coverage, limit.label)
  }
}

fn facts_of(version: Version) -> Facts {
  var facts = Facts()
  for _, driver in version.drivers { facts["the class of driver {driver.id}"] = driver.class }
  for _, coverage in version.coverages { facts["the {coverage.id} limit"] = coverage.limit }
  for _, vehicle in version.vehicles {
    facts["the class of vehicle {vehicle.id}"] = vehicle.class
    facts["the driver of vehicle {vehicle.id}"] = vehicle.driver
  }

  facts
}

fn finding_of(conflict: Conflict) -> Finding {
  Finding {
    position: conflict.endorsement.to_int() else panic("an id is a position"),
    words: "{conflict.endorsement} on {conflict.effective}: {conflict.reason}",
    left_off: conflict.left_off.map(item => "{item}"),
  }
}

fn ids_of(positions: [Int]) -> List<Text> { positions.map(position => "{position}") }

fn is_within_a_cent(amount: Money, cent_days: Int, term_days: Int) -> Bool {
  (amount.units * term_days - cent_days).abs() < term_days
}

fn expect_ledger(book: Ledger, requests: Requests, outcome: Outcome, open: [Finding]) {
  stretches = book.timeline.stretches()
  for day, facts in outcome.days {
    covering =
      stretches.filter(stretch => stretch.period.start <= date_of(day) < stretch.period.end)
    expect covering.size == 1
    expect facts_of(covering[0].version.value) == facts
    expect covering[0].rate.units == rate_in_cents(facts)
    expect (covering[0].period.start == date_of(day))
      == (day == 0 or outcome.applied.any(position => requests[position].day == day))
  }

  for stretch in stretches {
    expect is_within_a_cent(stretch.price, outcome.cent_days(stretch.period), outcome.days.size)
  }

  billed = book.original_premium + book.adjustments.sum(adjustment => adjustment.amount)
  expect billed.units == outcome.price_in_cents()
  expect stretches.sum(stretch => stretch.price) == billed

  expect book.conflicts().map(finding_of) == open
}

fn expect_adjustment(adjustment: Adjustment, before: Outcome, after: Outcome) {
  expect adjustment.amount.units == after.price_in_cents() - before.price_in_cents()
  expect adjustment.set_aside
    == ids_of(after.set_aside.filter(other => not before.set_aside.has(other)))
  expect adjustment.restored == ids_of(after.applied.filter(other => before.set_aside.has(other)))
  for day in 0..after.days.size {
    rates = (rate_in_cents(before.days[day]), rate_in_cents(after.days[day]))
    repriced = adjustment.repricings
      .filter(line => line.period.start <= date_of(day) < line.period.end)
      .map(line => (line.old_rate.units, line.new_rate.units))
    expect if rates.0 == rates.1 { repriced.is_empty() } else { repriced == [rates] }
  }

  for line in adjustment.repricings {
    share = after.cent_days(line.period) - before.cent_days(line.period)
    expect is_within_a_cent(line.amount, share, after.days.size)
  }
}

// A decision names one of the positions so far, whether or not that can be decided on. Few have a
// conflict to accept, so an acceptance may go by the open conflicts instead.
type Event =
  | endorse(Draft)
  | withdraw(u8)
  | replace(u8, Draft)
  | correct(u8, List<Step>)  // a replacement that keeps the date and the steps, and adds these
  | accept(u8)
  | accept_open(u8)
  | resend(u8, Draft?)  // under an earlier position's id, with what that had unless there's a draft

type Trial {
  book: Ledger,
  requests: Requests,
  outcome: Outcome,
  accepted: List<Finding> = [],
  on_file: Requests = Requests(),  // even those that were withdrawn
  decided: List<Int> = [],         // the positions of the decisions
  position: Int = 0,
}

fn Trial.open(self) -> List<Finding> {
  @outcome.conflicts.filter(finding => not @accepted.has(finding))
}

fn Trial.open_for(self, target: Int) -> List<Finding> {
  @open().filter(finding => finding.position == target)
}

fn Trial.endorsement(self, request: Request) -> Endorsement {
  Endorsement {
    id: "{@position}",
    effective: date_of(request.day),
    changes: request.steps.map(change_of),
  }
}

// Gives the event to the ledger and to the model. It returns none if both refuse or skip it.
fn Trial.receive(edit self, event: Event) -> Adjustment? {
  match event {
    :endorse(draft) => {
      request = draft.request(@outcome)
      @requests[@position] = request
      @on_file[@position] = request
      @book.endorse(@endorsement(request))
    }
    :withdraw(pick) => {
      target = Int(pick) % (@position + 1)
      if not @requests.has(target) {
        expect @book.withdraw("{@position}", "{target}", "note") fails
        return none
      }

      @requests.retain((position, _) => position != target)
      adjustment = @book.withdraw("{@position}", "{target}", "note")
      @expect_decision(target)
      adjustment
    }
    :replace(pick, draft) => @replace(Int(pick) % (@position + 1), draft.request(@outcome))
    :correct(pick, more) => {
      target = Int(pick) % (@position + 1)
      first = @requests.get(target) else return none
      @replace(target, Request { day: first.day, steps: first.steps + more })
    }
    :accept(pick) => @accept(Int(pick) % (@position + 1))
    :accept_open(pick) => {
      open = @open()
      if open.is_empty() { none } else { @accept(open[Int(pick) % open.size].position) }
    }
    :resend(pick, draft) => {
      if @position > 0 { @resend(Int(pick) % @position, draft) }
      none
    }
  }
}

fn Trial.replace(edit self, target: Int, request: Request) -> Adjustment? {
  replacement = @endorsement(request)
  if not @requests.has(target) {
    expect @book.replace("{target}", replacement, "note") fails
    return none
  }

  @requests = with_replacement(@requests, target, @position, request)
  @on_file[@position] = request
  adjustment = @book.replace("{target}", replacement, "note")
  @expect_decision(target)
  adjustment
}

fn Trial.resend(edit self, target: Int, draft: Draft?) {
  first = @on_file.get(target) else Request { day: 0, steps: [] }
  request = draft.map(other => other.request(@outcome)) else first
  id = "{target}"
  again = Endorsement { ..@endorsement(request), id }
  if @decided.has(target) or again != Endorsement { ..@endorsement(first), id } {
    expect @book.endorse(again) fails
  } else {
    expect @book.endorse(again) == samples.zero_adjustment(id)
  }
}

fn Trial.accept(edit self, target: Int) -> Adjustment? {
  if @outcome.set_aside.has(target) or @open_for(target).is_empty() {
    expect @book.accept("{@position}", "{target}", "note") fails
    return none
  }

  adjustment = @book.accept("{@position}", "{target}", "note")
  @expect_decision(target)
  @accepted.append(@open_for(target))
  adjustment
}

fn Trial.expect_decision(self, target: Int) {
  decision = @book.decisions.last() else panic("it wasn't recorded")
  expect decision.id == "{@position}" and decision.endorsement == "{target}"
  expect decision.conflicts.map(finding_of) == @open_for(target)
}

fn expect_events(term_days: TermDays, events: [Event]) -> ignorable Ledger {
  term = Period { start: date_of(0), end: date_of(term_days) }
  book = Ledger.new(samples.tables(), Policy { ..samples.issued(), term })
  var trial = Trial { book, requests: Requests(), outcome: replay(Requests(), term_days) }
  expect_ledger(trial.book, trial.requests, trial.outcome, [])
  for event in events {
    before = copy trial.book
    adjustment = trial.receive(event) else {
      expect trial.book == before
      continue
    }

    after = replay(trial.requests, term_days)
    expect adjustment.endorsement == "{trial.position}"
    expect trial.book.adjustments == before.adjustments + [adjustment]
    expect_adjustment(adjustment, trial.outcome, after)
    trial.outcome = after
    expect_ledger(trial.book, trial.requests, after, trial.open())
    if event is not :endorse(_) { trial.decided.push(trial.position) }
    trial.position += 1
  }

  trial.book
}

fn expect_history(term_days: TermDays, drafts: [Draft]) {
  expect_events(term_days, drafts.map(draft => Event.endorse(draft)))
}

test "after each endorsement, the ledger is as if all had been reported on time" (
  term_days: TermDays,
  drafts: List<Draft>,
) {
  expect_history(term_days, drafts)
}

// An addition first removes whatever has its id.
fn as_replacement(step: Step) -> List<Step> {
  match step {
    :add_vehicle(vehicle, _, _) => [:remove_vehicle(vehicle), step]
    :add_driver(person, _) => [:remove_driver(person), step]
    :add_coverage(limit) => [:remove_coverage(limit), step]
    else => [step]
  }
}

fn with_reused_ids(draft: Draft) -> Draft {
  Draft { day: draft.day, steps: draft.steps.flat_map(as_replacement), is_careful: true }
}

test "the ledger agrees with the model when ids are reused often" (drafts: List<Draft>) {
  expect_history(longest_term, drafts.map(with_reused_ids))
}

test "after each decision, the ledger is as if what's withdrawn had never been received" (
  term_days: TermDays,
  drafts: List<Draft>,
  events: List<Event>,
) {
  expect_events(term_days, drafts.map(draft => Event.endorse(draft)) + events)
}

test "decisions agree with the model when many endorsements in force have conflicts" (
  drafts: List<Draft>,
  events: List<Event>,
) {
  expect_events(longest_term, drafts.map(draft => Event.endorse(with_reused_ids(draft))) + events)
}

test "replacing any endorsement with a copy of itself changes no coverage, and costs nothing" (
  term_days: TermDays,
  drafts: List<Draft>,
) {
  var book = expect_events(term_days, drafts.map(draft => Event.endorse(with_reused_ids(draft))))
  before = copy book
  for entry in before.entries {
    first = entry.endorsement
    id = "copy of {first.id}"
    adjustment = book.replace(first.id, Endorsement { ..first, id }, "note")
    expect book.timeline == before.timeline
    expect adjustment.amount == 0 and adjustment.restored.is_empty()
    expect adjustment.set_aside.all(other => other == id)
  }
}
