import ../testing/farm_maps {
  collection, coordinates, dam, feature, home, marker, polygon_of, prairie, shape,
}
import ../testing/geodesy { at }
import ../testing/projects { plain_project }

test "a collection, a feature and a bare shape all open" {
  bare = polygon_of([home(), dam()])
  text = each(
    bare,
    feature(bare),
    collection([feature("null"), farm_maps.track(), feature(bare)]),
    "\{\"type\":\"GeometryCollection\",\"geometries\":[{bare}]}",
  )

  expect read(text) == FarmMap { outlines: [Outline { name: "Paddock 1", rings: [home(), dam()] }] }
}

test "heights and repeated points are ignored, and a ring needn't be closed" {
  ring = each(
    "[142,-36.5,90],[142.01,-36.5,91.5],[142.01,-36.504,88],[142,-36.504,87],[142,-36.5,92]",
    "[142,-36.5],[142.01,-36.5],[142.01,-36.5],[142.01,-36.504],[142,-36.504],[142,-36.5],[142,-36.5]",
    "[142,-36.5],[142.01,-36.5],[142.01,-36.504],[142,-36.504]",
  )

  expect read(shape("Polygon", "[[{ring}]]")).outlines[0].rings == [home()]
}

test "each part of a multipolygon is a paddock, and one with no name has its number in the list" {
  parts = shape("MultiPolygon", "[{coordinates([home()])},{coordinates([prairie()])}]")
  found = read(collection([
    farm_maps.track(),
    feature(parts, `{"name":"Home"}`),
    feature(shape("Polygon", "[]")),
    feature(parts, `{"name":" "}`),
    feature(polygon_of([dam()]), `{"name":17}`),
  ]))

  expect found.outlines.map(it => it.name) == ["Home", "Home", "Paddock 3", "Paddock 4", "17"]
  expect found.outlines[3].rings == [prairie()]
}

test "a point has a radius if it's given as a number, even in quotes" {
  spot = at(142.006, -36.502)
  points = [marker(spot)] + ["10", `"7.5"`, `"big"`, "null"].map(it => marker(spot, radius: it))
  others = [feature(shape("MultiPoint", "[[142,-36.5]]")), feature(shape("Point", "[]"))]
  found = read(collection(points + others + [feature(polygon_of([home()]))]))
  expect found.markers.map(it => it.radius) == [none, 10.0, 7.5, none, none]
  expect found.markers.all(it => it.at == spot)
}

test "a position that isn't in degrees spoils only its own paddock" {
  bad = each("[-36.5,142]", "[589000,5960000]", "[181,0]", "[142]", `["142","-36"]`, "[1e999,0]")
  spoiled = shape("Polygon", "[[[142,-36.5],[142.01,-36.5],{bad}]]")
  found = read(collection([feature(spoiled), feature(polygon_of([home()]))]))
  expect found.outlines.map(it => it.rings) == [none, [home()]]
}

test "a file that isn't GeoJSON, or has no polygon, is refused" {
  other = each("", "<kml/>", "[1,2]", `{"type":"Topology"}`, json.encode(plain_project()))
  expect read(other) fails Refusal { reason: "That file isn't GeoJSON." }
  nested = `{"type":"GeometryCollection","geometries":[`.repeat(5000) + "]}".repeat(5000)
  expect read(each(farm_maps.track(), collection([]), nested)) fails Refusal {
    reason: "That file has no polygon, so there's no boundary in it.",
  }
}
