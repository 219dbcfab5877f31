// Draws small maps for tests. Places are given in meters east and north of a town.
import ./atlas { Atlas, Landmark, Prominence }
import ./globe { towns, travel }
import ./guides
import ./names
import ./points { Point }
import ./rivers { River }

pub type Sketch { pub town: Point = towns[0], pub map: Atlas = Atlas.new() }

pub fn Sketch.point(self, east: Int, north: Int) -> Point {
  travel(travel(@town, F64(north), 0.0), F64(east), 90.0)
}

pub fn Sketch.landmark(edit self, label: Str, east: Int, north: Int, prominence: Prominence = 3) {
  @landmark_at(label, @point(east, north), prominence)
}

pub fn Sketch.landmark_at(edit self, label: Str, point: Point, prominence: Prominence = 3) {
  @map.add(names.parse_label(label), :landmark(Landmark { point, prominence }))
}

pub fn Sketch.course(self, corners: [(Int, Int)]) -> River {
  River(corners.map(((east, north)) => @point(east, north)))
}

pub fn Sketch.river(edit self, label: Str, corners: [(Int, Int)]) {
  @map.add(names.parse_label(label), :river(@course(corners)))
}

pub fn Sketch.destroy(edit self, name: Str) { _ = @map.mark_destroyed(names.parse_mention(name)) }

pub fn Sketch.describe(self, east: Int, north: Int) -> Text {
  guides.text(guides.describe(@map, @point(east, north)))
}

pub fn Sketch.describe_from(self, name: Str, east: Int, north: Int) -> Text {
  guides.text(guides.describe(@map, @point(east, north), names.parse_mention(name)))
}
