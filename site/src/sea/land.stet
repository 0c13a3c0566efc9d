// Where a duck runs aground: on an island, or on the coast that rings the sea.
import json { Json }
import math { tau }
import ./point { Point, sea_height, sea_width }
import ./vector { Vector }

pub const smallest_island = 20
pub const largest_island = 110

// The coast is never further than this from the picture's edge, except in the corners.
pub const widest_beach = 22.0
const corner_radius = 60.0

pub type IslandRadius = Int where smallest_island <= it <= largest_island
pub data Island is Json { center: Point, radius: IslandRadius }

pub fn Island.covers(self, point: Point) -> Bool {
  away = point.place() - @center.place()
  away.length() < 1.2 * F64(@radius) and away.length() <= @reach_at(away.angle())
}

// The outline of the island, or of a smaller or larger copy of it.
pub fn Island.outline(self, scale: F64 = 1.0) -> List<Vector> {
  List.filled_by(48, i => {
    angle = tau * F64(i) / 48.0
    @center.place() + Vector.at_angle(angle) * (@reach_at(angle) * scale)
  })
}

// The radius also shifts the bays, so that islands of different sizes don't look alike.
fn Island.reach_at(self, angle: F64) -> F64 {
  shift = F64(@radius) / 9.0
  F64(@radius) * (1.0 + 0.1 * (2.0 * angle + shift).sin() + 0.05 * (5.0 * angle - shift).sin())
}

pub fn is_past_coast(point: Point) -> Bool {
  inset = distance_from_edge(point.place())
  inset <= widest_beach and inset <= beach_width(point.place())
}

// The coastline, for drawing. It's found by walking in from the land until the water begins, so the
// picture can't disagree with the rule.
pub fn coastline() -> List<Vector> {
  middle = Vector { x: sea_width, y: sea_height } / 2.0
  List.filled_by(360, degrees => {
    way = Vector.at_angle(F64(degrees).to_radians())
    var place = middle + way * min(middle.x / way.x.abs(), middle.y / way.y.abs())
    while is_past_coast(Point.nearest(place)) { place -= way * 0.1 }
    place
  })
}

// The distance to the picture's edge, with its corners rounded off.
fn distance_from_edge(place: Vector) -> F64 {
  (x, y) = (min(place.x, sea_width - place.x), min(place.y, sea_height - place.y))
  if max(x, y) >= corner_radius { return min(x, y) }
  corner_radius - (corner_radius - x).hypot(corner_radius - y)
}

fn beach_width(place: Vector) -> F64 {
  13.0 + 5.0 * ((place.x + place.y) / 53.0).sin() + 3.0 * ((place.x - place.y) / 23.0).sin()
}

test "every edge of the picture is land, so no duck can leave the sea" (point: Point) {
  place = point.place()
  expect is_past_coast(Point(0.0, place.y)) and is_past_coast(Point(sea_width, place.y))
  expect is_past_coast(Point(place.x, 0.0)) and is_past_coast(Point(place.x, sea_height))
}

test "an island covers what's inside its outline, and nothing outside" (radius: IslandRadius) {
  island = Island { center: Point(500.0, 300.0), radius }
  expect island.outline(scale: 0.99).all(place => island.covers(Point.nearest(place)))
  expect not island.outline(scale: 1.01).any(place => island.covers(Point.nearest(place)))
}

expect not is_past_coast(Point(25.0, 300.0))
