// Turns the mesh's straight links into flowing threads. Each site is pulled along by its veins, as
// a knot is by its strings, and thin veins curve into thick ones like tributaries.
import ../rules/geometry { Point }
import ../rules/mesh { Direction, Site, link, link_count, neighbor, site_count }

const faintest_width = 6.0

// How far a site gives in to the pull of its veins. If crowded sites gave in too, they'd settle
// into a regular grid.
table slack(veins: Int) -> F64 {
  0..=3 => 0.72
  4     => 0.5
  else  => 0.0
}

pub type Weave { widths: List<F64>, knots: List<Point> }

// A curve through a site, from halfway along one vein to halfway along the site's thickest.
pub data Thread { site: Site, width: F64, from: Point, bend: Point, to: Point }

pub fn Thread.point_at(self, share: F64) -> Point {
  @from.toward(@bend, share).toward(@bend.toward(@to, share), share)
}

pub fn Weave.new(widths: [u16]) -> Weave {
  var weave = Weave {
    widths: widths.map(width => F64(width)),
    knots: List.filled_by(site_count, site => mesh.position(site)),
  }

  for _ in 0..4 { weave.tighten(1.0) }
  weave
}

// Goes `share` of the way toward these widths, so that the picture moves smoothly between pulses.
pub fn Weave.follow(edit self, widths: [u16], share: F64) {
  for vein in 0..link_count {
    (shown, real) = (@widths[vein], F64(widths[vein]))
    if shown == real { continue }
    @widths[vein] = if max(shown, real) < faintest_width {
      real
    } else {
      shown + (real - shown) * share
    }
  }

  @tighten(share)
}

fn Weave.tighten(edit self, share: F64) {
  for site in 0..site_count {
    var x = 0.0, y = 0.0, pull = 0.0, veins = 0
    for direction in 0..6 {
      width = @widths[link(site, direction)]
      if width == 0.0 { continue }
      x += width * @knots[neighbor(site, direction)].x
      y += width * @knots[neighbor(site, direction)].y
      pull += width
      veins += 1
    }

    if veins == 0 { continue }
    at_rest = mesh.position(site).toward(Point { x: x / pull, y: y / pull }, slack(veins))
    @knots[site] = @knots[site].toward(at_rest, share)
  }
}

pub fn Weave.threads(self) -> List<Thread> {
  var threads = List<Thread>()
  for site in 0..site_count {
    thickest = @thickest_at(site) else continue
    (bend, to) = (@knots[site], @halfway(site, thickest))
    count_before = threads.size
    for direction in 0..6 {
      width = @widths[link(site, direction)]
      if width > 0.0 and direction != thickest {
        threads.push(Thread { site, width, from: @halfway(site, direction), bend, to })
      }
    }

    is_tip = threads.size == count_before
    if is_tip {
      threads.push(Thread { site, width: @widths[link(site, thickest)], from: bend, bend, to })
    }
  }

  threads
}

fn Weave.thickest_at(self, site: Site) -> Direction? {
  var thickest: Direction? = none, most = 0.0
  for direction in 0..6 {
    if @widths[link(site, direction)] > most {
      thickest = direction
      most = @widths[link(site, direction)]
    }
  }

  thickest
}

fn Weave.halfway(self, site: Site, direction: Direction) -> Point {
  @knots[site].toward(@knots[neighbor(site, direction)], 0.5)
}

test "two veins become one unbroken line, which goes when they do" {
  var widths = List.filled(link_count, u16(0))
  widths[link(100, 0)] = 500
  widths[link(101, 0)] = 100
  var weave = Weave(widths)
  [first, middle, last] = weave.threads() else panic("each site should have a thread")
  expect (first.width, middle.width, last.width) == (500.0, 100.0, 100.0)
  expect first.to.distance_to(middle.to) < 1e-9 and middle.from.distance_to(last.to) < 1e-9
  for _ in 0..10 { weave.follow(List.filled(link_count, u16(0)), 0.5) }
  expect weave.threads().is_empty()
}
