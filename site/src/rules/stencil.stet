// A paper stencil. It's folded like a snowflake, so that one cut goes through every layer.
import json { Json }
import math { tau }
import ./geometry { Point, Segment }
import ./mesh { dish_radius, site_count }

// Half the width of a slit.
pub const slit_reach = 0.7

// Cuts stop short of the paper's edge.
pub const cutting_radius = dish_radius - 1.5

pub table Fold | label: Str | creases: Int {
  flat         | "Flat"     | 0
  in_half      | "Half"     | 1
  in_four      | "4"        | 4
  in_six       | "6"        | 6
  in_eight     | "8"        | 8
}

pub Fold is Json

// One stroke of the knife, through paper that was folded this way.
pub data Cut { fold: Fold, points: List<Point> }
pub Cut is Json

pub fn Cut.new(fold: Fold, start: Point) -> Cut {
  Cut { fold, points: [start.within(cutting_radius)] }
}

// Moves the knife on. Tiny moves are left out, so that a slow hand doesn't make a huge stencil.
pub fn Cut.extend_to(edit self, point: Point) {
  next = point.within(cutting_radius)
  if @points.last() is some(last) and last.distance_to(next) < 0.6 { return }
  @points.push(next)
}

// The stroke as it appears in each layer, once the paper is opened out. A crease runs up the
// middle.
pub fn Cut.unfolded(self) -> List<List<Point>> {
  if @fold == :flat { return [@points] }
  var layers = List<List<Point>>()
  for crease in 0..@fold.creases {
    angle = tau * F64(crease) / F64(@fold.creases)
    layers.push(@points.map(point => point.turned(angle)))
    layers.push(@points.map(point => Point { x: -point.x, y: point.y }.turned(angle)))
  }

  layers
}

pub data Stencil { cuts: List<Cut> = [] }
pub Stencil is Json

// For each site, whether flour can fall on it through a slit.
pub fn Stencil.openings(self) -> List<Bool> {
  var is_open = List.filled(site_count, false)
  for line in @cuts.flat_map(cut => cut.unfolded()) {
    for index, point in line {
      slit = Segment { from: line[max(index - 1, 0)], to: point }
      for site in mesh.sites_along(slit, slit_reach) { is_open[site] = true }
    }
  }

  is_open
}
