import ./drawings { collection }
import ./shapes { box }

const triangle = `{"type":"Polygon","coordinates":[[[0,0],[1,0],[0,1],[0,0]]]}`

fn feature(members: Str, geometry: Str = triangle) -> Text { "\{{members}\"geometry\":{geometry}}" }

fn names(features: [Text], property: Str? = none) -> List<Text> {
  read_collection(collection(features), property).features.map(zone => zone.name)
}

fn refusal(source: Str, property: Str? = none) -> Text {
  _ = read_collection(source, property) catch e { return "{e}" }
  "accepted"
}

test "a zone is named by a property, its id or its position" {
  expect names([
    feature(`"id":1,"properties":{"id":2,"name":"Mill\nEnd"},`),
    feature(`"id":1,"properties":{"id":2,"name":" "},`),
    feature(`"id":"E01","properties":null,`),
    feature(""),
  ]) == ["Mill\nEnd", "2", "E01", "#4"]
  expect names([feature(`"properties":{"name":"a","WARD":"b"},`)], "WARD") == ["b"]
}

test "each part of a MultiPolygon has its own holes, and no digit is lost" {
  geometry = `{"type":"MultiPolygon","coordinates":[[[[0,0],[9,0],[0,9]],[[1,1],[2,1],[1,2]]],`
    + `[[[20.000000000000000001,0,5],[29,0,5],[20,9,5]]]]}`
  outlines = read_collection(collection([feature("", geometry)]), none).features[0].outlines
  expect outlines.map(outline => outline.is_hole) == [false, true, false]
  expect outlines[2].corners[0].x == Numeral { units: 20_000_000_000_000_000_001, places: 18 }
}

test "a file that isn't a set of zones is refused, with the place at fault" {
  expect refusal(triangle) == `"type": must be FeatureCollection`
  expect refusal(collection([])) == `"features": has no zones`
  expect refusal(collection([feature("", "null")]))
    == `"features[0].geometry": must be a Polygon or a MultiPolygon`
  expect refusal(collection([feature("", triangle.replace("[1,0]", "[1]"))]))
    == `"features[0].geometry.coordinates[0][1][1]": must be a number`
  expect refusal(collection([feature("")]), "WARD").contains("has no property that --name asks for")
  expect refusal(collection([feature(`"id":1,`), feature(`"id":"1",`)]))
    .contains("has the name of an earlier zone")
}

test "a crs is kept as it was, and no other member is" {
  crs = each("null", `{"type":"name","properties":{"name":"EPSG:27700","n":1.50}}`)
  source =
    collection([feature("")]).replace(`"features"`, "\"total\":3,\"crs\": {crs},\"features\"")
  expect collection_text(["A", "B"], read_collection(source, none).crs)
    == "\{\"type\":\"FeatureCollection\",\"crs\":{crs},\"features\":[\nA,\nB\n]}\n"
  expect read_collection(collection([feature("")]), none).crs is none
}

test "one stretch of land is written as a Polygon, and more as a MultiPolygon" {
  isle = Polygon { shell: box(-5, 0, 10, 125).corners[..3], holes: [] }
  expect feature_text(`"A"`, 0, [isle], Scale { places: 1 })
    == `{"type":"Feature","properties":{"name":"\"A\"","count":0},"geometry":`
      + `{"type":"Polygon","coordinates":[[[-0.5,0],[1,0],[1,12.5],[-0.5,0]]]}}`

  atoll = Polygon { shell: box(0, 0, 9, 9).corners[..3], holes: [box(5, 1, 6, 2).corners[1..]] }
  expect feature_text("B", 1000, [atoll, isle], Scale { places: 0 })
    == `{"type":"Feature","properties":{"name":"B","count":1000},"geometry":`
      + `{"type":"MultiPolygon","coordinates":[[[[0,0],[9,0],[9,9],[0,0]],`
      + `[[6,1],[6,2],[5,2],[6,1]]],[[[-5,0],[10,0],[10,125],[-5,0]]]]}}`
}

test "a name and a corner read back as they were written" (name: Text, at: Point, scale: Scale) {
  written = feature_text("zone {name}", 0, [Polygon { shell: [at, at], holes: [] }], scale)
  zone = read_collection(collection_text([written], none), none).features[0]
  expect zone.name == "zone {name}"
  expect scale.point(zone.outlines[0].corners[0]) == at
}
