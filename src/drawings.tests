// Boundary files for the tests of several modules.

pub fn collection(features: [Text]) -> Text {
  `{"type":"FeatureCollection","features":[` + features.join(",") + "]}"
}

// A file of zones, each of which is a name, a colon and its land.
//
//     Square: 0 0 9 9                    a box, by its west, south, east and north sides
//     Wedge: [0,0],[9,0],[0,9]           any ring, by its corners
//     Atoll: 0 0 9 9 less 1 1 8 8        a polygon with a hole
//     Isles: 0 0 1 1 and 5 5 6 6         several polygons
//
// The name and the numbers go into the JSON just as they're spelled here.
pub fn drawing(zones: [Text]) -> Text {
  collection(zones.map(zone => {
    (name, some(land)) = zone.cut_last(':') else panic("{zone} has no name")
    "\{\"properties\":\{\"name\":\"{name}\"},\"geometry\":{geometry(land)}}"
  }))
}

fn geometry(land: Str) -> Text {
  polygons = land.split_text(" and ").map(polygon => {
    "[{polygon.split_text(" less ").map(ring => "[{corners(ring.trim())}]").join(",")}]"
  })

  if polygons is [only] {
    `{"type":"Polygon","coordinates":` + only + "}"
  } else {
    `{"type":"MultiPolygon","coordinates":[` + polygons.join(",") + "]}"
  }
}

fn corners(ring: Str) -> Text {
  if ring.starts_with("[") { return ring }
  [west, south, east, north] = ring.words().list() else panic("{ring} isn't a box")
  "[{west},{south}],[{east},{south}],[{east},{north}],[{west},{north}]"
}

// Gives a zone of a drawing other properties in place of its name.
pub fn with_properties(zones: Str, name: Str, properties: Str) -> Text {
  zones.replace("\"name\":\"{name}\"", properties)
}
