// Paints the living mold.
import browser
import ../rules/dice { noise }
import ../rules/mesh { Site, site_count }
import ../rules/mold { Mold }
import ./pen { Bundle, Pen, bundled, fill_circle, thickness }
import ./weave { Thread, Weave }

// A site with less food than this looks pale.
const pale_below = 70

// The sheet between young veins has thinned away by this age.
const sheet_age = 56.0

// `seconds` sets how far the pulse's wave has traveled.
pub fn paint(pen: Pen, mold: Mold, weave: Weave, seconds: F64) {
  paint_sheet(pen, mold)
  var fed = List<Thread>(), pale = List<Thread>()
  for thread in take weave.threads() {
    if mold.reserves[thread.site] < pale_below { pale.push(thread) } else { fed.push(thread) }
  }

  paint_tubes(pen, bundled(pale, thread => pulsing(thread, seconds)), "#9a8a4a", "#c9bd8a")
  paint_tubes(pen, bundled(fed, thread => pulsing(thread, seconds)), "#eab616", "#ffe969")
}

fn pulsing(thread: Thread, seconds: F64) -> F64 {
  (x, y) = (thread.bend.x, thread.bend.y)
  phase = seconds * 2.6 - thread.bend.length() * 0.24 + (x * 0.09).sin() + (y * 0.07).cos()
  thickness(thread.width) * (1.0 + 0.2 * phase.sin())
}

// The advancing edge is a solid sheet, and so is a site that's swollen with food.
fn paint_sheet(pen: Pen, mold: Mold) {
  pen.fill_style = "#f7d235"
  for site in 0..site_count {
    opacity = sheet_opacity(site, mold)
    if opacity <= 0.0 { continue }
    pen.global_alpha = opacity
    is_feeler = mold.veins_at(site) == 1
    swelling = if is_feeler { 0.45 } else { min(1.0, 0.45 + F64(mold.ages[site]) / 6.0) }
    fill_circle(pen, mesh.position(site), swelling * (0.62 + 0.3 * noise(-site)))
  }

  pen.global_alpha = 1
}

fn sheet_opacity(site: Site, mold: Mold) -> F64 {
  if not mold.covers(site) { return 0.0 }
  youth = max(0.0, 1.0 - F64(mold.ages[site]) / sheet_age)
  plumpness = (F64(mold.reserves[site]) - 1750.0) / 3000.0
  is_speck = mold.veins_at(site) == 0
  if is_speck { 0.6 } else { max(0.5 * youth * youth, min(plumpness, 0.85)) }
}

pub fn paint_tubes(pen: Pen, bundles: [Bundle], wall: Str, core: Str) {
  pen.stroke_style = wall
  for bundle in bundles {
    pen.line_width = bundle.thickness
    pen.stroke(bundle.path)
  }

  pen.stroke_style = core
  for bundle in bundles {
    if bundle.thickness < 0.22 { continue }
    pen.line_width = (bundle.thickness - 0.16) * 0.7
    pen.stroke(bundle.path)
  }
}
