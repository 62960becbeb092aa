// Words the results for the review board.
import ./census { Census, Side, Subtraction }
import ./planner { Plan }
import ./review { Review }
import ./subdivision { Zone }

// A census, with a name for each of its zones.
pub data Named { census: read Census, first_names: [Text], second_names: [Text] }

fn Named.names(self, side: Side) -> [Text] {
  if side is :first { @first_names } else { @second_names }
}

fn Named.sum_of(self, side: Side, zones: [Zone]) -> Text {
  "{side}: " + zones.map(zone => @names(side)[zone]).join(" + ")
}

fn people(count: Int) -> Text { count.with_noun("person", "people") }

fn Named.describe(self, subtraction: Subtraction) -> Text {
  side = subtraction.side
  outer = "{people(subtraction.left)} in [{@sum_of(side, subtraction.outer)}]"
  if subtraction.inner.is_empty() { return "{outer}, with nothing subtracted" }

  whole = @census.table_of(side).people_in(subtraction.outer)
  part = @census.table_of(side.other()).people_in(subtraction.inner)
  caveat = if @census.ignores_empty_land(subtraction) { ", ignoring empty land" } else { "" }
  "{outer} minus [{@sum_of(side.other(), subtraction.inner)}] "
    + "({whole.with_commas()} - {part.with_commas()}){caveat}"
}

fn section(title: Str, lines: [Text]) -> Text {
  "\n{title} ({lines.size.with_commas()}):\n" + lines.map(line => "  {line}\n").join("")
}

pub fn zone_counts(first: [Text], second: [Text]) -> Text {
  "{first.size.with_noun("zone")} in the first set and {second.size.with_commas()} in the second"
}

pub fn Named.summary(self, point_count: Size, threshold: Int) -> Text {
  total = people(@census.table_of(:first).people.sum(count => Int(count)))
  "{zone_counts(@first_names, @second_names)}, "
    + "{total} at {point_count.with_noun("point")}, threshold {threshold.with_commas()}\n"
}

// The subtraction of each zone's cover, risky or not.
pub fn Named.all_subtractions(self) -> Text {
  var lines = List<Text>()
  for side in Side.all {
    for group in @census.covering_groups(side) {
      lines.push(@describe(@census.subtract(side, group)))
    }
  }

  section("Subtractions", lines)
}

fn Named.findings(self, title: Str, found: [Subtraction]) -> Text {
  section(title, found.map(finding => @describe(finding)))
}

// A merged zone's name is in parentheses, to set it apart from the sum that it may stand in.
fn Named.group_names(self, plan: Plan, side: Side) -> List<Text> {
  plan.groups(side).members().map(zones => {
    joined = zones.map(zone => @names(side)[zone]).join(" + ")
    if zones.size > 1 { "({joined})" } else { joined }
  })
}

// The merges that a plan makes in this census.
fn Named.suggestions(self, plan: Plan) -> Text {
  var lines = List<Text>()
  for side in Side.all {
    for merge in plan.merges(side) {
      lines.push("[{@sum_of(side, merge.zones)}], with {people(merge.people)}")
    }
  }

  if lines.is_empty() { "" } else { section("Suggested merges", lines) }
}

fn Named.still_flagged(self, plan: Plan) -> Text {
  first_names = @group_names(plan, :first)
  second_names = @group_names(plan, :second)
  merged = Named { census: plan.census, first_names, second_names }
  merged.findings("Still flagged, as no merge of neighbors was found to help", plan.remaining)
}

// What's flagged, which merges are suggested, and whether they're enough.
pub fn Named.results(self, review: Review) -> Text {
  :flagged(findings, plan) = review else return "\nEvery check passes.\n"
  ending = if review.verdict() is :passes_with_merges {
    "\nWith these merges, every check passes.\n"
  } else {
    @still_flagged(plan)
  }

  @findings("Flagged", findings) + @suggestions(plan) + ending
}
