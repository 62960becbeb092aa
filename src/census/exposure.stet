// What it means to expose people, and for every check to pass. These are only definitions, in terms
// of where people live. The claims elsewhere hold the code to them.
part of census

// What it means that every check passes. It's about groups of any size, whichever of the zones that
// fit are taken away, so it covers a small zone too.
pub spec fn Census.passes(self, threshold: Int) -> Bool {
  opaque
  every side: Side {
    every outer: List<Zone> {
      every inner: List<Zone> { not @exposes(side, outer, inner, threshold) }
    }
  }
}

// The harm itself: subtracting some zones from some others singles out a few people.
pub spec fn Census.exposes(self, side: Side, outer: [Zone], inner: [Zone], threshold: Int) -> Bool {
  opaque
  lives_within(@residents, side, outer, inner)
    and 0 < left_over(@residents, side, outer, inner) < threshold
}

// Whether everyone who lives in the inner zones also lives in the outer ones.
pub spec fn lives_within(residents: [Residents], side: Side, outer: [Zone], inner: [Zone]) -> Bool {
  every row in residents {
    if row.people > 0 and inner.has(row.home(side.other())) { outer.has(row.home(side)) }
  }
}

// The people who live in the outer zones and not in the inner ones, without looking at the tables.
pub spec fn left_over(residents: [Residents], side: Side, outer: [Zone], inner: [Zone]) -> Int {
  residents.sum(row => if outer.has(row.home(side)) and not inner.has(row.home(side.other())) {
    row.people
  } else {
    0
  })
}

// Whether the difference of the counts is the people who really live in what's left.
pub spec fn Census.is_real(self, found: Subtraction) -> Bool {
  opaque
  found.left == left_over(@residents, found.side, found.outer, found.inner)
}

pub spec fn Residents.is_left(self, side: Side, outer: [Zone], inner: [Zone]) -> Bool {
  @people > 0 and outer.has(@home(side)) and not inner.has(@home(side.other()))
}

// Whether some subtraction singles out a few people, among whom are this row's.
pub spec fn Census.exposes_row(self, row: Residents, threshold: Int) -> Bool {
  opaque
  any side: Side {
    any outer: List<Zone> {
      any inner: List<Zone> {
        @exposes(side, outer, inner, threshold) and row.is_left(side, outer, inner)
      }
    }
  }
}

pub spec fn is_flagged(row: Residents, findings: [Subtraction]) -> Bool {
  any found in findings { row.is_left(found.side, found.outer, found.inner) }
}
