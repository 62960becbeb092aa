test "it has just the zones that it was given, near together or far apart" (drawn: List<u8>) {
  spread = each(1, 1000)
  zones = drawn.map(zone => Zone(spread * Int(zone)))
  members = Members.of(zones)
  expect members.in_order() == Set.of(zones).keys().sorted()
  for zone in zones.flat_map(zone => [zone, zone + 1]) {
    expect members.has(zone) == zones.has(zone)
  }
}
