// What's flagged: the covers' risky remainders, the small zones, and then the further lines.
part of census

// What's flagged, in the order that it's listed.
pub fn Census.findings(self, threshold: Int) -> List<Subtraction> {
  claim result.is_empty() == @passes(threshold) by { passes_just_if_empty(self, result, threshold) }

  // Each count is small, and is just the people who live in what's left.
  claim every found in result { 0 < found.left < threshold and @is_real(found) }
  claim every found in result {
    @is_remainder(found) or @is_whole_zone(found) or @is_remainder_of_people(found)
  }

  // Everyone who is exposed is in a flagged remainder.
  claim every row in @residents {
    if @exposes_row(row, threshold) { is_flagged(row, result) }
  } by {
    share_stands_for_row(self, result, row, threshold)
  }

  // The covers and the small zones are all there, and come first.
  claim every at, found in @first_findings(threshold) { result.get(at) == found }

  first = @first_findings(threshold)
  first + @further_findings(first, threshold)
}

// The covers' risky remainders, and the zones that are too small with nothing subtracted.
fn Census.first_findings(self, threshold: Int) -> List<Subtraction> {
  // Nothing safe is flagged.
  claim every found in result { 0 < found.left < threshold }
  claim every found in result {
    (@is_remainder(found) and @covers_a_zone(found.side, found.outer)) or @is_whole_zone(found)
  }

  claim every found in result { @is_real(found) }

  // Nothing risky is missed.
  claim every side: Side {
    every group in @covering_groups(side) {
      if 0 < @left_in(side, group) < threshold { result.has(@subtract(side, group)) }
    }
  }

  claim every side: Side {
    every zone, people in @table_of(side).people {
      if 0 < people < threshold {
        any found in result {
          @is_whole_zone(found) and found.side == side and found.outer[0] == zone
        }
      }
    }
  }

  @risky_remainders(:first, threshold)
    + @small_zones(:first, threshold)
    + @risky_remainders(:second, threshold)
    + @small_zones(:second, threshold)
}

fn is_risky(people: Int, threshold: Int) -> Bool { 0 < people < threshold }

fn Census.risky_remainders(self, side: Side, threshold: Int) -> List<Subtraction> {
  claim every found in result { 0 < found.left < threshold and @is_remainder(found) }
  claim every found in result { @is_real(found) and @covers_a_zone(found.side, found.outer) }

  claim every group in @covering_groups(side) {
    if 0 < @left_in(side, group) < threshold { result.has(@subtract(side, group)) }
  }

  var risky = List<Subtraction>()
  groups = @covering_groups(side)
  remainders = Remainders.new(self, side)
  for group in groups {
    if is_risky(remainders.left_in(group), threshold) { risky.push(@subtract(side, group)) }
  }

  risky
}

// Nothing has been subtracted from one zone.
pub spec fn Census.is_whole_zone(self, found: Subtraction) -> Bool {
  found.outer.size == 1
    and found.inner.is_empty()
    and @table_of(found.side).people.get(found.outer[0]) == found.left
}

pub fn Census.small_zones(self, side: Side, threshold: Int) -> List<Subtraction> {
  claim every found in result { 0 < found.left < threshold and @is_whole_zone(found) }
  claim every found in result { @is_real(found) } by { whole_zone_is_real(self, found) }

  claim every zone, people in @table_of(side).people {
    if 0 < people < threshold {
      any found in result {
        @is_whole_zone(found) and found.side == side and found.outer[0] == zone
      }
    }
  }

  claim result.is_empty()
    == every zone: Zone { not (0 < living_in(@residents, side, zone) < threshold) }

  var small = List<Subtraction>()
  for zone, people in @table_of(side).people {
    if is_risky(people, threshold) {
      small.push(Subtraction { side, outer: [zone], inner: [], left: people })
    }
  }

  small
}
