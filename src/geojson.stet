// Reads and writes a boundary set as a GeoJSON FeatureCollection, with one feature for each zone.
import json { Node }
import ./numerals { Numeral, Position, Scale }
import ./outlines { Polygon }
import ./plane { Point }

pub data Outline { corners: List<Position>, is_hole: Bool }
pub data Feature { name: Text, outlines: List<Outline> }

// `crs` is the JSON of the member of that name.
pub data Collection { features: List<Feature>, crs: Text? }

// Every zone is named by `name_property`. If that's none, a zone is named by its property "name" or
// "id", its own id or its position.
pub fn read_collection(source: [u8], name_property: Str?) -> Collection {
  document = json.parse(source)
  if document.at("type").as_text() != "FeatureCollection" {
    fail document.at("type").error("must be FeatureCollection")
  }

  var features = List<Feature>(), names = Set<Text>()
  for index, node in document.at("features").items() {
    name = name_of(node, index, name_property)
    if not names.add(name) {
      fail node.error("has the name of an earlier zone. Choose another property with --name")
    }

    features.push(Feature { name, outlines: outlines_of(node.at("geometry")) })
  }

  if features.is_empty() { fail document.at("features").error("has no zones") }
  Collection { features, crs: document.root().get("crs").map(crs => crs.json()) }
}

fn name_of(feature: Node, index: Size, name_property: Str?) -> Text {
  properties = feature.at("properties")
  if name_property is some(property) {
    return label(properties.at(property))
      else fail properties.error("has no property that --name asks for")
  }

  label(properties.at("name"))
    else label(properties.at("id"))
    else label(feature.at("id"))
    else "#{index + 1}"
}

fn label(node: Node) -> Text? {
  match node.value() {
    // It's read as U+FFFD, and no file in UTF-8 could give it back.
    :text(_) if json.has_lone_surrogate(node.json()) =>
      fail node.error("has half of a surrogate pair")
    :text(text) | :number(text) if not text.is_blank() => text
    else => none
  }
}

fn outlines_of(geometry: Node) -> List<Outline> {
  coordinates = geometry.at("coordinates")
  match geometry.at("type").as_text() else "" {
    "Polygon" => polygon(coordinates)
    "MultiPolygon" => coordinates.list(f: polygon).flatten()
    else => fail geometry.error("must be a Polygon or a MultiPolygon")
  }
}

fn polygon(rings: Node) -> List<Outline> {
  var outlines = List<Outline>()
  for index, ring in rings.items() {
    outlines.push(Outline { corners: ring.list(min_items: 3, f: position), is_hole: index > 0 })
  }

  outlines
}

// A height, which may follow x and y, is ignored.
fn position(node: Node) -> Position {
  Position { x: numeral(node.item(0)), y: numeral(node.item(1)) }
}

fn numeral(node: Node) -> Numeral {
  :number(text) = node.value() else fail node.error("must be a number")
  Numeral.parse(text) catch e { fail node.error("{e.message}") }
}

// A collection of features that `feature_text` wrote, each on a line of its own.
pub fn collection_text(features: [Text], crs: Str?) -> Text {
  member = if crs is some(value) { "\"crs\":{value}," } else { "" }
  `{"type":"FeatureCollection",` + member + "\"features\":[\n" + features.join(",\n") + "\n]}\n"
}

pub fn feature_text(name: Str, count: Size, land: [Polygon], scale: Scale) -> Text {
  parts = land.map(part => polygon_text(part, scale))
  geometry = if parts is [only] {
    `{"type":"Polygon","coordinates":` + only + "}"
  } else {
    `{"type":"MultiPolygon","coordinates":[` + parts.join(",") + "]}"
  }

  properties = json.object().put("name", name).put("count", count).finish()
  `{"type":"Feature","properties":` + properties + `,"geometry":` + geometry + "}"
}

fn polygon_text(part: Polygon, scale: Scale) -> Text {
  holes = part.holes.map(hole => ",{ring_text(hole, scale)}")
  "[{ring_text(part.shell, scale)}{holes.join("")}]"
}

fn ring_text(corners: [Point], scale: Scale) -> Text {
  positions = corners.map(corner => "[{scale.show(corner.x)},{scale.show(corner.y)}]")
  "[{positions.join(",")},{positions[0]}]"
}
