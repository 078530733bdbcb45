// Reads a file that was exported for the tractor, and measures it on the ground.
import json
import ../geometry/earth { Position }
import ./geodesy { at, ground_distance }

// A feature of an export, as another program would read it.
pub data Written { kind: Text, name: Text?, number: Int?, size: F64?, positions: List<Position> }

pub fn read_back(text: Str) -> List<Written> {
  doc = json.parse(text)
  expect doc.at("type").text() == "FeatureCollection"
  doc.at("features").list(node => {
    (about, coordinates) = (node.at("properties"), node.at("geometry").at("coordinates"))
    kind = about.at("kind").text()
    (shape, pairs): (Str, List<(F64, F64)>) = match kind {
      "fence" => ("Polygon", coordinates.item(0).decode<List<(F64, F64)>>())
      "tree" => ("Point", [coordinates.decode<(F64, F64)>()])
      else => ("LineString", coordinates.decode<List<(F64, F64)>>())
    }

    expect node.at("type").text() == "Feature" and node.at("geometry").at("type").text() == shape
    Written {
      kind,
      name: about.at("name").opt_text(),
      number: about.at("number").opt_int(),
      size: about.at(if kind == "tree" { "radius" } else { "width" }).opt_float(),
      positions: pairs.map(((longitude, latitude)) => at(longitude, latitude)),
    }
  })
}

// How far a position is from a straight line, by the three sides of their triangle.
pub fn offset(position: Position, line: Written) -> F64 {
  (start, end) = (line.positions[0], line.positions[line.positions.size - 1])
  (base, near, far) =
    (ground_distance(start, end), ground_distance(start, position), ground_distance(end, position))
  along = (base * base + near * near - far * far) / (2.0 * base)
  max(0.0, near * near - along * along).sqrt()
}
