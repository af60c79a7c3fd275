// A report as text, for a person to read.
import printf
import unicode
import ../conflicts { Conflict }
import ../decision { Decision }
import ../ledger { Adjustment }
import ../period { Period }
import ../report { ListedStretch, Report }

pub fn render(outcome: Report) -> Text {
  claim result.ends_with("\n" + conflicts_section(outcome.conflicts))

  timeline = section("Timeline", outcome.timeline.flat_map(stretch_lines))
  premium = section("Premium", premium_table(outcome).lines().map(line => Text(line)))
  conflicts = conflicts_section(outcome.conflicts)
  "{timeline}\n{premium}{decisions_section(outcome.decisions)}\n{conflicts}"
}

// This starts with its own blank line, since it's left out if there are none.
fn decisions_section(decisions: [Decision]) -> Text {
  if decisions.is_empty() {
    ""
  } else {
    "\n" + section("Decisions", decisions.flat_map(decision_lines))
  }
}

fn conflicts_section(conflicts: [Conflict]) -> Text {
  // Every conflict has a line of its own.
  claim if not conflicts.is_empty() {
    result.bytes
      == "Conflicts\n".bytes
        + conflicts.flat_map(conflict => indented(conflict_line(conflict)).bytes)
  }

  lines = conflicts.map(conflict_line)
  section("Conflicts", lines)
}

fn section(title: Str, lines: [Text]) -> Text {
  claim if not lines.is_empty() {
    result.bytes == "{title}\n".bytes + lines.flat_map(line => indented(line).bytes)
  }

  var text = "{title}\n"
  for line in lines { text.add(indented(line)) }
  if lines.is_empty() { text.add("  none\n") }
  text
}

// Ids come from the input, so a line break in one could otherwise forge a line.
fn indented(line: Str) -> Text { "  {printf.replace_control_chars(line)}\n" }

fn stretch_lines(stretch: ListedStretch) -> List<Text> {
  drivers = stretch.drivers.map(driver => "{driver.id} ({driver.class})")
  vehicles = stretch.vehicles.map(vehicle => "{vehicle.id} ({vehicle.class}, {vehicle.driver})")
  limits = stretch.coverages.map(coverage => "{coverage.id} {coverage.limit}")
  days = stretch.period.days().with_noun("day", "days")
  [
    "{dates(stretch.period)}: {stretch.price} for {days} at a rate of {stretch.rate}",
    "  drivers:  {listing(drivers)}",
    "  vehicles: {listing(vehicles)}",
    "  limits:   {listing(limits)}",
  ]
}

fn premium_table(outcome: Report) -> Text {
  var rows: List<List<Text>> = [["original premium", "", "{outcome.original_premium}"]]

  // A replacement is billed as the endorsement that it files.
  decided = Set.of(
    outcome.decisions
      .filter(decision => decision.action is not :replaces)
      .map(decision => decision.id)
  )
  for adjustment in outcome.adjustments {
    kind = if decided.has(adjustment.endorsement) { "decision" } else { "endorsement" }
    rows.append(adjustment_rows(kind, adjustment))
  }

  rows.push(["corrected price", "", "{outcome.price}"])
  unicode.format_table(rows, [:left, :right, :right])
}

fn adjustment_rows(kind: Str, adjustment: Adjustment) -> List<List<Text>> {
  var rows: List<List<Text>> = [["{kind} {adjustment.endorsement}", "", "{adjustment.amount}"]]
  for line in adjustment.repricings {
    rows.push(["  {dates(line.period)}, rate {line.old_rate} to {line.new_rate}", "{line.amount}"])
  }

  for id in adjustment.set_aside { rows.push(["  {id} is set aside"]) }
  for id in adjustment.restored { rows.push(["  {id} is restored"]) }
  rows
}

fn decision_lines(decision: Decision) -> List<Text> {
  var lines: List<Text> = [
    "{decision.id} {decision.action.name} {decision.endorsement}: {decision.note}",
  ]
  for conflict in decision.conflicts { lines.push("  {conflict_line(conflict)}") }
  lines
}

fn conflict_line(conflict: Conflict) -> Text {
  line = "{conflict.endorsement}, effective {conflict.effective}: {conflict.reason}"
  if conflict.left_off.is_empty() { return line }
  items = conflict.left_off.map(item => "{item}")
  "{line}; this leaves off {listing(items)}"
}

fn dates(days: Period) -> Text { "{days.start} until {days.end}" }

fn listing(items: [Text]) -> Text {
  if items.is_empty() { "none" } else { items.join(", ") }
}
