// Checks a census, and plans merges if it needs them. The report and the exit code both follow
// from the verdict here.
import ./census { Census, Side, Subtraction }
import ./planner { Plan }
import ./survey { Maps }

pub type Review = passed | flagged(findings: List<Subtraction>, plan: Plan)

pub type Verdict = passes | passes_with_merges | still_flagged

pub fn Review.verdict(self) -> Verdict {
  match self {
    :passed => :passes
    :flagged(_, plan) => if plan.remaining.is_empty() {
      :passes_with_merges
    } else {
      :still_flagged
    }
  }
}

// Whether any merges that it suggests are across the borders of these maps.
pub spec fn Review.merges_within(self, maps: Maps) -> Bool {
  if self is :flagged(_, plan) {
    plan.first.borders == maps.first.subdivision.neighbors()
      and plan.second.borders == maps.second.subdivision.neighbors()
  } else {
    true
  }
}

// No zone of a `kept` set is merged.
pub fn Review.of(maps: Maps, counted: Census, threshold: Int, kept: [Side]) -> Review {
  claim (result.verdict() is :passes) == counted.passes(threshold)
  claim if result is :flagged(_, plan) {
    (result.verdict() is :passes_with_merges) == plan.census.passes(threshold)
  }

  claim if result is :flagged(findings, plan) {
    findings == counted.findings(threshold)
      and plan.census == counted.merged(plan.first.group_of, plan.second.group_of)
      and plan.remaining == plan.census.findings(threshold)
  }

  // Each set is merged across its own borders, and a kept set not at all.
  claim result.merges_within(maps)
  claim if result is :flagged(_, plan) {
    every side in kept {
      every zone, group in plan.groups(side).group_of { group == zone }
    }
  }

  findings = counted.findings(threshold)
  if findings.is_empty() { return :passed }
  (first, second) = (maps.first.unmerged(), maps.second.unmerged())
  plan = planner.plan(counted, findings, first, second, threshold, kept)
  :flagged(findings, plan)
}
