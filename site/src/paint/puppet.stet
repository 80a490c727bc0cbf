// Paints the villain, and his shadows.
import browser
import ../rules/vector { Vector }
import ../rules/villain { Shadow, Villain }
import ./brush { Pen, rgb }
import ./cutout { Piece }
import ./tableware

// His silhouette is painted on a square of this size, with his feet at `silhouette_feet`.
const silhouette_size = 340
const silhouette_feet = Vector { x: 160.0, y: 290.0 }

// He's painted a little smaller than he's cut, since he stands behind the candles.
const distance_scale = 0.86

pub fn paint(pen: Pen, villain: Villain, light: F64, seconds: F64) {
  paint_stand(pen, villain, light)
  pen.stroke_style = "rgb(30 12 8 / 0.7)"
  pen.line_width = 1.1
  pen.line_join = :round
  burns = cutout.burn_places(villain.marks.map(mark => mark / distance_scale))
  for piece in Piece.all {
    pen.save()
    pen.translate(villain.feet().x, villain.feet().y)
    pen.scale(distance_scale, distance_scale)
    cutout.pose(pen, piece, villain, seconds)
    shape = Path2D(piece.outline())
    pen.fill_style = piece.color.lit(light).css()
    pen.fill(shape, :evenodd)
    pen.stroke(shape)
    if piece == :head { paint_cheek(pen, villain.fullness(), light) }
    if piece == :arm { paint_pin(pen, cutout.shoulder, light) }
    if piece == :coat { paint_pin(pen, cutout.hip, light) }
    if not burns.is_empty() { pen.clip(shape, :evenodd) }
    for place in burns { paint_burn(pen, place, light) }
    pen.restore()
  }
}

fn paint_burn(pen: Pen, place: Vector, light: F64) {
  brush.glow(pen, place, 30.0, rgb(96.0, 40.0, 8.0).lit(light), 1.0)
  pen.fill_style = rgb(28.0, 12.0, 8.0).lit(light).css(opacity: 0.9)
  brush.fill_oval(pen, place, 7.0, 9.0)
}

fn paint_cheek(pen: Pen, fullness: F64, light: F64) {
  if fullness == 0.0 { return }
  pen.fill_style =
    rgb(250.0, 226.0, 182.0).toward(rgb(244.0, 140.0, 120.0), fullness).lit(light).css()
  brush.fill_oval(pen, cutout.cheek, 6.0 + 9.0 * fullness, 5.0 + 7.0 * fullness)
  pen.stroke()
}

fn paint_pin(pen: Pen, place: Vector, light: F64) {
  pen.fill_style = rgb(190.0, 126.0, 40.0).lit(light).css()
  brush.fill_oval(pen, place, 2.8, 2.8)
  pen.stroke()
}

// He's glued to a cocktail stick, which is stuck in the bottle's cork.
fn paint_stand(pen: Pen, villain: Villain, light: F64) {
  base = Vector { x: villain.x, y: -18.0 }
  tableware.paint_footprint(pen, base, 13.0)
  pen.save()
  pen.translate(villain.feet().x, villain.feet().y)
  pen.fill_style = rgb(170.0, 126.0, 76.0).lit(light).css()
  pen.fill_rect(-1.2, 0, 2.4, 12.0 + villain.rise)
  pen.rotate(villain.sway)
  pen.fill_rect(-1.2, -80, 2.4, 81)
  pen.restore()
  pen.fill_style = brush.gradient(pen, base - Vector { x: 12.0 }, base + Vector { x: 12.0 }, [
    (0.0, rgb(190.0, 136.0, 84.0).lit(light).css()),
    (1.0, rgb(70.0, 40.0, 24.0).lit(light).css()),
  ])
  pen.begin_path()
  pen.round_rect(base.x - 12.0, base.y - 17.0, 24.0, 19.0, [4.0])
  pen.fill()
}

// The pieces overlap, so they're first made into one solid shape, on `silhouette`.
pub fn paint_silhouette(silhouette: Pen, villain: Villain, seconds: F64) {
  if silhouette.canvas.width != silhouette_size {
    silhouette.canvas.width = silhouette_size
    silhouette.canvas.height = silhouette_size
  }

  silhouette.clear_rect(0, 0, silhouette_size, silhouette_size)
  for piece in Piece.all {
    silhouette.save()
    silhouette.translate(silhouette_feet.x, silhouette_feet.y)
    cutout.pose(silhouette, piece, villain, seconds)
    silhouette.fill(Path2D(piece.outline()), :evenodd)
    if piece == :legs { silhouette.fill_rect(-1.2, -80, 2.4, 120) }
    silhouette.restore()
  }
}

pub fn paint_shadow(pen: Pen, silhouette: Pen, shadow: Shadow) {
  corner = shadow.feet - silhouette_feet * shadow.size
  size = F64(silhouette_size) * shadow.size
  pen.global_alpha = shadow.darkness
  pen.draw_image(silhouette.canvas, corner.x, corner.y, size, size)
  pen.global_alpha = 1
}
