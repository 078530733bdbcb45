// Finds the paddocks and the points in a GeoJSON file.
import json { Node }
import unicode
import ../geometry/earth { Position, are_degrees }
import ../refusal { Refusal }

// The last position is joined to the first, and no two in a row are the same.
pub type Ring = List<Position>

// The first ring is the boundary, and the rest are holes. `rings` is none if they aren't all in
// degrees, which spoils only this paddock.
pub data Outline { name: Text, rings: List<Ring>? }

// `at` is none if it isn't in degrees.
pub data Marker { at: Position?, radius: F64? = none }

pub data FarmMap { outlines: List<Outline> = [], markers: List<Marker> = [] }

const kinds: [Str] = [
  "FeatureCollection", "Feature", "GeometryCollection", "Polygon", "MultiPolygon", "Point",
  "MultiPoint", "LineString", "MultiLineString",
]

pub fn read(text: Str) -> FarmMap {
  claim if succeeds { not result.outlines.is_empty() }

  not_geojson = Refusal { reason: "That file isn't GeoJSON." }
  doc = json.parse(text) catch _ { fail not_geojson }
  if not kinds.has(doc.at("type").as_text() else "") { fail not_geojson }
  var found = FarmMap {}
  found.gather(doc.root(), doc.at("properties"))
  if found.outlines.is_empty() {
    fail Refusal { reason: "That file has no polygon, so there's no boundary in it." }
  }

  found
}

// The parser stops at 100 levels, which limits this recursion.
fn FarmMap.gather(edit self, node: Node, properties: Node) {
  coordinates = node.at("coordinates")
  match node.at("type").as_text() else "" {
    "FeatureCollection" => for part in items(node.at("features")) { @gather(part, properties) }
    "GeometryCollection" => for part in items(node.at("geometries")) { @gather(part, properties) }
    "Feature" => @gather(node.at("geometry"), node.at("properties"))
    "Polygon" => @add_outline(coordinates, properties)
    "MultiPolygon" => for part in items(coordinates) { @add_outline(part, properties) }
    "Point" if not is_empty(coordinates) => {
      radius = written(properties.at("radius")).to_float()
      @markers.push(Marker { at: position(coordinates), radius })
    }
    else => {}
  }
}

fn FarmMap.add_outline(edit self, coordinates: Node, properties: Node) {
  if is_empty(coordinates) { return }
  given = written(properties.at("name"))
  name = if given.is_empty() { "Paddock {@outlines.size + 1}" } else { given }
  @outlines.push(Outline { name, rings: rings(coordinates) })
}

fn rings(coordinates: Node) -> List<Ring>? {
  var found = List<Ring>()
  for part in try coordinates.as_list() { found.push(try ring(part)) }

  found
}

fn ring(coordinates: Node) -> Ring? {
  var found = List<Position>()
  for part in try coordinates.as_list() {
    next = try position(part)
    if found.last() != next { found.push(next) }
  }

  if found.size > 1 and found.last() == found.first() { _ = found.pop() }
  found
}

fn position(coordinates: Node) -> Position? {
  (longitude, latitude) = (try coordinates.item(0).as_float(), try coordinates.item(1).as_float())
  if are_degrees(longitude, latitude) { Position { longitude, latitude } } else { none }
}

fn items(node: Node) -> json.Items { node.as_list() else json.no_items }

// GeoJSON has an empty list for a shape that isn't anywhere.
fn is_empty(coordinates: Node) -> Bool {
  coordinates.as_list() is not none and coordinates.item(0).value() is :missing
}

// Mapping programs often write a number as text, and a name may be a number.
fn written(property: Node) -> Text {
  match property.value() {
    :text(text) | :number(text) => unicode.trim(text)
    else => ""
  }
}
