// Draws a layout as SVG. Each name is written the way up that its panel will be on the furniture.
import markup
import ./geometry { Point, Rect, Turn }
import ./jobs { Job, Panel }
import ./layouts { Cut, Layout }
import ./pattern { Repeat }
import ./report

const fabric_pixels = 800.0
const mark_radius_pixels = 4.0

table degrees(turn: Turn) -> Int {
  :upright        => 0
  :quarter        => 90
  :half           => 180
  :three_quarters => 270
}

fn pixels(ticks: Int, scale: F64) -> Text { (F64(ticks) * scale).to_fixed(1) }

fn outline(area: Rect, scale: F64) -> Html {
  (x, y) = (pixels(area.left, scale), pixels(area.top, scale))
  (width, height) = (pixels(area.width(), scale), pixels(area.height(), scale))
  """
    <rect x="{x}" y="{y}" width="{width}" height="{height}"/>
    """
}

// XML has no way to write these two characters, and a viewer refuses a picture that holds one.
fn label(name: Str) -> Text {
  name.replace("\u{fffe}", "\u{fffd}").replace("\u{ffff}", "\u{fffd}")
}

fn piece(panel: Panel, cut: Cut, scale: F64) -> Html {
  inside = panel.stitching_in_cut()
  size = Point { x: inside.width(), y: inside.height() }
  stitching = Rect.at(cut.area.corner().plus(inside.corner()), size)
  middle =
    "{pixels(stitching.left + size.x / 2, scale)} {pixels(stitching.top + size.y / 2, scale)}"

  // A letter is a little over half as wide as it's tall.
  fitting = min(1.6 * F64(panel.width) / F64(panel.name.char_count()), 0.8 * F64(panel.height))
  font_size = min(fitting * scale, 20.0).to_fixed(1)
  """
    <g fill="#fdf6e3" stroke="#222">{outline(cut.area, scale)}</g>
    <g fill="none" stroke="#b03a2e" stroke-dasharray="5 4">{outline(stitching, scale)}</g>
    <text dy="0.35em" font-size="{font_size}" transform="translate({middle}) rotate({degrees(cut.turn)})">{label(panel.name)}</text>

    """
}

// Covers `area` with a tile of two columns of marks, so that the file's size doesn't depend on the
// repeat. The tile's figures aren't rounded, since any error would add up along the roll.
fn motif_marks(repeat: Repeat, center: Point, area: Rect, scale: F64) -> Html {
  first = repeat.phase(center)
  across = F64(repeat.across) * scale
  row = F64(repeat.row_spacing()) * scale
  drop = F64(repeat.drop()) * scale
  (x, y) = (F64(first.x) * scale - across / 2.0, F64(first.y) * scale - row / 2.0)

  // Marks that are close together shrink, or they'd hide the panels.
  (rx, ry) = (min(across / 4.0, mark_radius_pixels), min(row / 4.0, mark_radius_pixels))
  """
    <pattern id="motifs" patternUnits="userSpaceOnUse" x="{x}" y="{y}" width="{2.0 * across}" height="{row + drop}" fill="#1f6fb2">
    <ellipse cx="{across / 2.0}" cy="{row / 2.0}" rx="{rx}" ry="{ry}"/>
    <ellipse cx="{1.5 * across}" cy="{row / 2.0 + drop}" rx="{rx}" ry="{ry}"/>
    </pattern>
    <g fill="url(#motifs)" fill-opacity="0.7">{outline(area, scale)}</g>

    """
}

pub fn svg(job: Job, layout: Layout) -> Text {
  scale = fabric_pixels / F64(job.fabric.width)
  fabric = Rect { left: 0, top: 0, right: job.fabric.width, bottom: layout.length }
  var parts = List.filled_by(layout.cuts.size, at => piece(job.panels[at], layout.cuts[at], scale))
  if job.fabric.motif_center is some(center) {
    parts.push(motif_marks(job.fabric.repeat, center, fabric, scale))
  }

  width = (fabric_pixels + 40.0).to_fixed(0)
  height = (F64(layout.length) * scale + 70.0).to_fixed(0)
  picture: Html = """
    <svg xmlns="http://www.w3.org/2000/svg" width="{width}" height="{height}" viewBox="0 0 {width} {height}" font-family="sans-serif">
    <rect width="100%" height="100%" fill="white"/>
    <text x="20" y="32" font-size="18">{report.summary(job, layout)}. The nap runs down the page.</text>
    <g transform="translate(20 50)" text-anchor="middle">
    <g fill="#c9c4b8">{outline(fabric, scale)}</g>
    {parts}</g>
    </svg>

    """
  picture.text()
}
