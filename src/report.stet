// Words the results for the review board.
import printf
import ./census { Census, Side, Subtraction }
import ./planner { Plan }
import ./review { Review }
import ./subdivision { Zone }
import ./survey { Maps }

// A name, or a message that has names in it, as it's safe to print. Names are kept exact everywhere
// else, since they go into the released files.
pub fn printable(text: Str) -> Text { printf.replace_control_chars(text) }

// A census, with a printable name for each of its zones.
pub type Named { census: read Census, first_names: List<Text>, second_names: List<Text> }

pub fn Named.new(census: Census, maps: Maps) -> Named {
  Named {
    census,
    first_names: maps.first.names.map(name => printable(name)),
    second_names: maps.second.names.map(name => printable(name)),
  }
}

fn Named.names(self, side: Side) -> [Text] {
  if side is :first { @first_names } else { @second_names }
}

fn Named.sum_of(self, side: Side, zones: [Zone]) -> Text {
  names = @names(side)
  var sum = "{side}: "
  for at, zone in zones {
    if at > 0 { sum.add(" + ") }
    sum.add(names[zone])
  }

  sum
}

fn people(count: Int) -> Text { count.with_noun("person", "people") }

fn Named.describe(self, subtraction: Subtraction) -> Text {
  side = subtraction.side
  outer = "{people(subtraction.left)} in [{@sum_of(side, subtraction.outer)}]"
  if subtraction.inner.is_empty() { return "{outer}, with nothing subtracted" }

  whole = @census.table_of(side).people_in(subtraction.outer)
  part = @census.table_of(side.other()).people_in(subtraction.inner)
  caveat = if @census.ignores_empty_land(subtraction) { ", ignoring empty land" } else { "" }
  "{outer} minus [{@sum_of(side.other(), subtraction.inner)}] "
    + "({whole.with_commas()} - {part.with_commas()}){caveat}"
}

// A section can run to gigabytes, so it's added to the report a line at a time.
fn add_section<T>(edit report: Text, title: Str, items: [T], line_of: fn(T) -> Text) {
  report.add("\n{title} ({items.size.with_commas()}):\n")
  for item in items { report.add("  {line_of(item)}\n") }
}

pub fn zone_counts(first: [Text], second: [Text]) -> Text {
  "{first.size.with_noun("zone")} in the first set and {second.size.with_commas()} in the second"
}

pub fn Named.summary(self, point_count: Size, threshold: Int) -> Text {
  total = people(@census.table_of(:first).people.sum(count => Int(count)))
  "{zone_counts(@first_names, @second_names)}, "
    + "{total} at {point_count.with_noun("point")}, threshold {threshold.with_commas()}\n"
}

// The subtraction of each zone's cover, risky or not.
pub fn Named.add_all_subtractions(self, edit report: Text) {
  covers = Side.all.flat_map(side => @census.covering_groups(side).map(group => (side, group)))
  add_section(edit report, "Subtractions", covers, ((side, group)) => {
    @describe(@census.subtract(side, group))
  })
}

fn Named.add_findings(self, edit report: Text, title: Str, found: [Subtraction]) {
  add_section(edit report, title, found, finding => @describe(finding))
}

// A merged zone's name is in parentheses, to set it apart from the sum that it may stand in.
fn Named.group_names(self, plan: Plan, side: Side) -> List<Text> {
  plan.groups(side).members().map(zones => {
    joined = zones.map(zone => @names(side)[zone]).join(" + ")
    if zones.size > 1 { "({joined})" } else { joined }
  })
}

// The merges that a plan makes in this census.
fn Named.add_suggestions(self, edit report: Text, plan: Plan) {
  merges = Side.all.flat_map(side => plan.merges(side).map(merge => (side, merge)))
  if merges.is_empty() { return }
  add_section(edit report, "Suggested merges", merges, ((side, merge)) => {
    "[{@sum_of(side, merge.zones)}], with {people(merge.people)}"
  })
}

fn Named.add_still_flagged(self, edit report: Text, plan: Plan) {
  first_names = @group_names(plan, :first)
  second_names = @group_names(plan, :second)
  merged = Named { census: plan.census, first_names, second_names }
  title = "Still flagged, as no merge of neighbors was found to help"
  merged.add_findings(edit report, title, plan.remaining)
}

// What's flagged, which merges are suggested, and whether they're enough.
pub fn Named.add_results(self, edit report: Text, review: Review) {
  :flagged(findings, plan) = review else {
    report.add("\nEvery check passes.\n")
    return
  }

  @add_findings(edit report, "Flagged", findings)
  @add_suggestions(edit report, plan)
  if review.verdict() is :passes_with_merges {
    report.add("\nWith these merges, every check passes.\n")
  } else {
    @add_still_flagged(edit report, plan)
  }
}
