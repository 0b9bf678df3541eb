// Stencils that come ready cut.
import ./geometry { Point }
import ./stencil { Cut, Fold, Stencil }

pub table Pattern | label: Str {
  doily           | "Doily"
  daisy           | "Daisy"
  snowflake       | "Snowflake"
  moth            | "Moth"
  blank           | "Blank"
}

pub fn Pattern.stencil(self) -> Stencil {
  match self {
    :doily => folded(:in_six, [
      arc(Point {}, 7.0, 0.0, 30.0),
      arc(at(0.0, 18.5), 6.5, 0.0, 180.0),
      arc(at(0.0, 19.0), 15.0, 0.0, 69.0),
    ])
    :daisy => folded(:in_eight, [
      arc(Point {}, 6.0, 0.0, 22.5),
      curve(at(0.0, 9.0), at(12.0, 26.0), at(0.0, 34.0)),
      arc(Point {}, 34.0, 0.0, 22.5),
    ])
    :snowflake => folded(:in_six, [
      [at(0.0, 8.0), at(0.0, 34.0)],
      [at(0.0, 8.0), at(6.5, 11.3)],
      [at(0.0, 17.0), at(8.5, 24.0), at(13.0, 22.5)],
      [at(0.0, 26.0), at(6.5, 32.0)],
    ])
    :moth => folded(:in_half, [
      curve(at(0.0, 12.0), at(6.0, 2.0), at(0.0, -20.0)),
      curve(at(0.0, 12.0), at(2.0, 25.0), at(9.0, 28.0)),
      curve(at(2.5, 6.0), at(14.0, 24.0), at(28.0, 19.0)),
      curve(at(28.0, 19.0), at(38.0, -5.0), at(3.0, -1.0)),
      curve(at(19.0, -1.0), at(32.0, -16.0), at(17.0, -29.0)),
      curve(at(17.0, -29.0), at(6.0, -22.0), at(3.0, -6.0)),
      arc(at(20.0, 10.0), 4.0, 0.0, 360.0),
      arc(at(15.5, -13.5), 3.5, 0.0, 360.0),
    ])
    :blank => Stencil {}
  }
}

fn folded(fold: Fold, lines: List<List<Point>>) -> Stencil {
  Stencil { cuts: lines.map(points => Cut { fold, points }) }
}

fn at(right: F64, up: F64) -> Point { Point { x: right, y: -up } }

// Part of a circle, in degrees clockwise from its top.
fn arc(center: Point, radius: F64, from: F64, to: F64) -> List<Point> {
  sampled(share => center.plus(at(0.0, radius).turned((from + (to - from) * share).to_radians())))
}

// A curve from one point to another, which bends toward a third.
fn curve(from: Point, bend: Point, to: Point) -> List<Point> {
  sampled(share => from.toward(bend, share).toward(bend.toward(to, share), share))
}

fn sampled(point_at: fn(F64) -> Point) -> List<Point> {
  List.filled_by(19, index => point_at(F64(index) / 18.0))
}
