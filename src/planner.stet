// Merges neighboring zones, a round at a time, until the checks pass or no merge would help.
import ./bundles { Bundles }
import ./census { Census, Side, Subtraction, living_in }
import ./fixes { Fix, Proposer }
import ./grouping { Grouping, lists_group }
import ./subdivision { Zone }

pub data Plan {
  first: Grouping,
  second: Grouping,
  census: Census,                // Its zones are the groups.
  remaining: List<Subtraction>,  // What's still flagged in that census.
}

pub fn Plan.groups(self, side: Side) -> read Grouping {
  claim identical(result, if side is :first { @first } else { @second })

  if side is :first { @first } else { @second }
}

// Zones of one set that become one, and the count that it would then have.
pub data Merge { zones: List<Zone>, people: Size }

// The merges that the board is told to make in one set.
pub fn Plan.merges(self, side: Side) -> List<Merge> {
  // Each is a whole group of the census that was checked, with the people who live in it.
  claim every merge in result {
    merge.zones.size > 1 and any group in 0..@census.table_of(side).people.size {
      lists_group(merge.zones, group, @groups(side).group_of)
        and merge.people == living_in(@census.residents, side, group)
    }
  }

  // Any two zones that were counted as one are merged.
  claim every a, group in @groups(side).group_of {
    every b in 0..a {
      if @groups(side).group_of[b] == group {
        any merge in result { merge.zones.has(a) and merge.zones.has(b) }
      }
    }
  }

  var merges = List<Merge>()
  members = @groups(side).members()
  for group, zones in members {
    invariant every done in members[..group] {
      if done.size > 1 {
        any merge in merges { merge.zones == done }
      }
    }

    if zones.size > 1 {
      merges.push(Merge { zones, people: @census.table_of(side).people[group] })
    }
  }

  spec group_of = @groups(side).group_of
  prove every a, group in group_of {
    every b in 0..a {
      if group_of[b] == group {
        members[group].has(a) and members[group].has(b) and members[group].size > 1
      }
    }
  }

  merges
}

// `flagged` is the findings of the original, which guide the first round. No zone of a `kept` set
// is merged.
pub fn plan(
  original: Census,
  flagged: [Subtraction],
  take first: Grouping,
  take second: Grouping,
  threshold: Int,
  kept: [Side],
) -> Plan {
  // What's said to remain is what a fresh check of the merged zones finds.
  claim result.census == original.merged(result.first.group_of, result.second.group_of)
  claim result.remaining == result.census.findings(threshold)
  claim result.remaining.is_empty() == result.census.passes(threshold)
  claim result.first.borders == old first.borders and result.second.borders == old second.borders
  claim if kept.has(:first) { result.first == old first }
  claim if kept.has(:second) { result.second == old second }
  claim terminates

  loop {
    decreases first.borders_left() + second.borders_left()

    merged = original.merged(first.group_of, second.group_of)
    proposer = Proposer {
      census: merged,
      threshold,
      first_neighbors: mergeable_neighbors(first, kept.has(:first)),
      second_neighbors: mergeable_neighbors(second, kept.has(:second)),
    }

    // Small zones go first. They have to be merged whatever else is, and until they are, a merge
    // that clears one remainder tends to leave the same few people in another.
    if apply(fixes_for_small_zones(proposer), edit first, edit second, kept) { continue }

    is_unmerged = first.erased.is_empty() and second.erased.is_empty()
    if is_unmerged
        and apply(fixes_for_remainders(proposer, flagged), edit first, edit second, kept) {
      continue
    }

    findings = merged.findings(threshold)
    if not apply(fixes_for_remainders(proposer, findings), edit first, edit second, kept) {
      return Plan { first, second, census: merged, remaining: findings }
    }
  }
}

// Returns false if nothing was merged.
fn apply(chosen: [Fix], edit first: Grouping, edit second: Grouping, kept: [Side]) -> Bool {
  is_first_changed = not kept.has(:first) and first.merge(pairs_in(chosen, :first))
  is_second_changed = not kept.has(:second) and second.merge(pairs_in(chosen, :second))
  is_first_changed or is_second_changed
}

fn mergeable_neighbors(groups: Grouping, is_kept: Bool) -> List<List<Zone>> {
  groups.neighbors().map(neighbors => if is_kept { [] } else { neighbors })
}

fn pairs_in(chosen: [Fix], side: Side) -> Set<(Zone, Zone)> {
  var pairs = Set<(Zone, Zone)>()
  for fix in chosen {
    for border in fix.borders {
      if border.side == side { pairs.add((border.low, border.high)) }
    }
  }

  pairs
}

// A fix, with the positions of the findings that proposed it.
data Candidate { fix: Fix, findings: List<Size>, people: Int }

// The best come first: those that help the most findings, then those that merge the fewest zones,
// and then those that blur the fewest people's counts.
fn candidates(
  counted: Census,
  findings: [Subtraction],
  fixes_for: fn(Subtraction) -> List<Fix>,
) -> List<Candidate> {
  var proposed = Map<Fix, List<Size>>()
  for at, finding in findings {
    for fix in fixes_for(finding) { proposed.get_or_insert(fix, []).push(at) }
  }

  proposed
    .map((fix, by) => Candidate { fix, findings: by, people: fix.people(counted) })
    .sorted_by(
      candidate => (-candidate.findings.size, candidate.fix.borders.size, candidate.people)
    )
}

fn fixes_for_small_zones(proposer: Proposer) -> List<Fix> {
  counted = proposer.census
  small = Side.all.flat_map(side => counted.small_zones(side, proposer.threshold))
  ranked =
    candidates(counted, small, found => proposer.small_zone_fixes(found.side, found.outer[0]))
  choose_fixes(counted, small, ranked)
}

fn fixes_for_remainders(proposer: Proposer, findings: [Subtraction]) -> List<Fix> {
  counted = proposer.census

  // Outer zones that are still too small expose their people with or without a subtraction.
  slivers = findings.filter(finding => {
    counted.table_of(finding.side).people_in(finding.outer) >= proposer.threshold
  })

  if slivers.is_empty() { return [] }
  bundles = Bundles.new(proposer, findings)
  ranked = candidates(counted, slivers, finding => bundles.fixes_for(finding))
  chosen = choose_fixes(counted, slivers, ranked)
  chosen + bundles.still_needed(chosen, ranked.map(candidate => candidate.fix))
}

// A finding changes only if a zone that it names is merged with one that it doesn't. So once one
// is, the finding waits for the next round, which may show that it's gone.
fn choose_fixes(counted: Census, findings: [Subtraction], ranked: [Candidate]) -> List<Fix> {
  var naming = List.filled(counted.node_count(), List<Size>())
  for at, finding in findings {
    for zone in finding.outer { naming[counted.node_of(finding.side, zone)].push(at) }
    for zone in finding.inner { naming[counted.node_of(finding.side.other(), zone)].push(at) }
  }

  // Merging a zone twice in a round is a last resort, or a row of small zones would all become one.
  var chosen = List<Fix>(), merged = Set<(Side, Zone)>()
  var is_changed = List.filled(findings.size, false)
  for may_merge_twice in [false, true] {
    for candidate in ranked {
      if candidate.findings.all(at => is_changed[at]) { continue }
      zones = candidate.fix.zones()
      if not may_merge_twice and zones.any(zone => merged.has(zone)) { continue }
      chosen.push(candidate.fix)
      merged.extend(zones)
      for border in candidate.fix.borders {
        low = naming[counted.node_of(border.side, border.low)]
        high = naming[counted.node_of(border.side, border.high)]
        for at in in_just_one(low, high) { is_changed[at] = true }
      }
    }
  }

  chosen
}

// Both lists are in increasing order.
fn in_just_one(a: [Size], b: [Size]) -> List<Size> {
  var found = List<Size>(), in_a = 0, in_b = 0
  while in_a < a.size and in_b < b.size {
    (next_a, next_b) = (a[in_a], b[in_b])
    if next_a != next_b { found.push(min(next_a, next_b)) }
    in_a += Int(next_a <= next_b)
    in_b += Int(next_b <= next_a)
  }

  found + a[in_a..] + b[in_b..]
}
