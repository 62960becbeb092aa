// Sets of zones that are made once for each flagged line. A line may name two zones or most of the
// map, and a bit for every zone of the map pays only if it names many.
import bitset { BitSet }
import ./census { is_increasing }
import ./subdivision { Zone }

pub type Members = few(Set<Zone>) | many(BitSet)

pub fn Members.of(zones: [Zone]) -> Members {
  claim every zone: Zone { result.has(zone) == zones.has(zone) }

  is_sparse = zones.size <= (zones.max() else 0) / 1024
  if is_sparse { :few(Set.of(zones)) } else { :many(BitSet.of(zones)) }
}

pub fn Members.has(self, zone: Zone) -> Bool {
  match self {
    :few(set) => set.has(zone)
    :many(bits) => bits.has(zone)
  }
}

pub fn Members.in_order(self) -> List<Zone> {
  claim is_increasing(result) and every zone: Zone { result.has(zone) == @has(zone) }

  match self {
    :few(set) => set.keys().sorted()
    :many(bits) => bits.list()
  }
}
