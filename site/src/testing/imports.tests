// What comes of importing a farm map, without going through the page.
import ../farm/geojson
import ../farm/importing { Imported }
import ../geometry/earth { Position }
import ../geometry/point { Point }
import ../planning/layout { Job, Layout }
import ../planning/machine { Machine }
import ../project { Project }
import ./farm_maps { polygon_of }

// The first paddock in a GeoJSON file.
pub fn first_in(text: Str) -> Imported {
  found = geojson.read(text)
  importing.imported(found.outlines[0], found.markers)
}

pub fn layout_of(it: Imported) -> Layout { Layout(Job(it.paddock, Machine {}), it.guide) }

// The first ring is the boundary, and the rest are holes.
pub fn boundary(rings: [List<Position>]) -> Imported { first_in(polygon_of(rings)) }

pub fn imported_project(rings: [List<Position>]) -> Project {
  found = boundary(rings)
  Project { paddock: found.paddock, guide: found.guide }
}

pub fn on_earth(project: Project, point: Point) -> Position {
  earth.position_of(point, project.paddock.place else panic("it was imported"))
}
