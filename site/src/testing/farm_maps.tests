// The GeoJSON files that the tests import.
import ../geometry/earth { Position }
import ../geometry/point { Point }
import ./geodesy { at }

pub fn box(west: F64, north: F64, east: F64, south: F64) -> List<Position> {
  [at(west, north), at(east, north), at(east, south), at(west, south)]
}

pub fn home() -> List<Position> { box(142, -36.5, 142.01, -36.504) }
pub fn wider() -> List<Position> { box(142, -36.499, 142.012, -36.504) }
pub fn half() -> List<Position> { box(142, -36.5, 142.005, -36.504) }
pub fn tall() -> List<Position> { box(142, -36.5, 142.012, -36.508) }
pub fn near() -> List<Position> { box(142.011, -36.5, 142.02, -36.504) }
pub fn far() -> List<Position> { box(142.012, -36.5, 142.02, -36.504) }
pub fn prairie() -> List<Position> { box(-118.06, 56.035, -118, 56) }
pub fn dam() -> List<Position> { box(142.002, -36.501, 142.0024, -36.5013) }

fn pair(position: Position) -> Text { "[{position.longitude},{position.latitude}]" }

pub fn coordinates(rings: [List<Position>]) -> Text {
  "[{rings.map(ring => "[{(ring + [ring[0]]).map(pair).join(",")}]").join(",")}]"
}

pub fn shape(kind: Str, coordinates: Str) -> Text {
  "\{\"type\":\"{kind}\",\"coordinates\":{coordinates}}"
}

pub fn polygon_of(rings: [List<Position>]) -> Text { shape("Polygon", coordinates(rings)) }

// A boundary that's given in meters from Home's north-west corner.
pub fn laid_out(points: [Point]) -> Text {
  polygon_of([points.map(it => earth.position_of(it, home()[0]))])
}

pub fn feature(geometry: Str, properties: Str = "null") -> Text {
  "\{\"type\":\"Feature\",\"properties\":{properties},\"geometry\":{geometry}}"
}

pub fn marker(position: Position, radius: Str? = none) -> Text {
  feature(shape("Point", pair(position)), radius.map(it => "\{\"radius\":{it}}") else "null")
}

pub fn collection(features: [Text]) -> Text {
  "\{\"type\":\"FeatureCollection\",\"features\":[{features.join(",")}]}"
}

pub fn track() -> Text {
  feature(shape("LineString", "[[142,-36.5],[142.01,-36.504]]"))
}

pub fn home_with_trees() -> Text {
  collection([
    feature(polygon_of([home(), dam()])),
    marker(at(142.006, -36.502), radius: "10"),
    marker(at(142.008, -36.5031)),
    marker(at(142.02, -36.502)),
    track(),
  ])
}

pub fn three_paddocks() -> Text {
  collection([
    feature(polygon_of([home()]), `{"name":"Home"}`),
    feature(polygon_of([prairie()])),
    feature(polygon_of([box(-118.06, 56.04, -118, 56)]), `{"name":"Back"}`),
  ])
}

pub fn home_with(features: [Text]) -> Text {
  collection([feature(polygon_of([home()]))] + features)
}

pub fn row_of_trees(count: Int) -> List<Text> {
  List.filled_by(count, i => marker(at(142.0005 + 0.0002 * F64(i), -36.502)))
}
