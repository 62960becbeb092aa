const triangle = `{"type":"Polygon","coordinates":[[[0,0],[1,0],[0,1],[0,0]]]}`

fn collection(features: [Text]) -> Text {
  `{"type":"FeatureCollection","features":[` + features.join(",") + "]}"
}

fn feature(members: Str, geometry: Str = triangle) -> Text { "\{{members}\"geometry\":{geometry}}" }

fn names(features: [Text], property: Str? = none) -> List<Text> {
  read_features(collection(features), property).map(zone => zone.name)
}

fn refusal(source: Str, property: Str? = none) -> Text {
  _ = read_features(source, property) catch e { return "{e}" }
  "accepted"
}

test "a zone is named by a property, its id or its position" {
  expect names([
    feature(`"id":1,"properties":{"id":2,"name":"Mill\nEnd"},`),
    feature(`"id":1,"properties":{"id":2,"name":" "},`),
    feature(`"id":"E01","properties":null,`),
    feature(""),
  ]) == ["Mill\u{fffd}End", "2", "E01", "#4"]
  expect names([feature(`"properties":{"name":"a","WARD":"b"},`)], "WARD") == ["b"]
}

test "each part of a MultiPolygon has its own holes, and no digit is lost" {
  geometry = `{"type":"MultiPolygon","coordinates":[[[[0,0],[9,0],[0,9]],[[1,1],[2,1],[1,2]]],`
    + `[[[20.000000000000000001,0,5],[29,0,5],[20,9,5]]]]}`
  outlines = read_features(collection([feature("", geometry)]), none)[0].outlines
  expect outlines.map(outline => outline.is_hole) == [false, true, false]
  expect outlines[2].corners[0].x == Numeral { units: 20_000_000_000_000_000_001, places: 18 }
}

test "a file that isn't a set of zones is refused, with the place at fault" {
  expect refusal(triangle) == `"type": must be FeatureCollection`
  expect refusal(collection([])) == `"features": has no zones`
  expect refusal(collection([feature("", "null")]))
    == `"features[0].geometry": must be a Polygon or a MultiPolygon`
  expect refusal(collection([feature("", triangle.replace("[1,0]", "[1]"))]))
    == `"features[0].geometry.coordinates[0][1][1]": must be a number`
  expect refusal(collection([feature("")]), "WARD").contains("has no property that --name asks for")
  expect refusal(collection([feature(`"id":1,`), feature(`"id":"1",`)]))
    .contains("has the name of an earlier zone")
}
