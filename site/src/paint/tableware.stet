// Paints what's left of dinner, and the marks that the candles make on the polished table.
import browser
import ../rules/lighting { Lighting }
import ../rules/vector { Vector }
import ./brush { Pen, rgb }

const bottle = """
  M-27-3 C-27 5 27 5 27-3 L27-122 C27-146 10-148 9-168 L9-204 L11-205 L11-214 L-11-214 L-11-205
  L-9-204 L-9-168 C-10-148-27-146-27-122Z
  """
const bottle_label = "M-27-100 Q0-93 27-100 L27-42 Q0-34-27-42Z"
const bottle_shine = "M19-106 L19-122 C19-138 8-143 5-158 M4-176 L4-200 M19-32 L19-10"

const glass = """
  M-20-112 C-31-82-24-58-2-52 L-2-9 C-4-4-20-4-21 0 C-20 5 20 5 21 0 C20-4 4-4 2-9 L2-52
  C24-58 31-82 20-112 C14-108-14-108-20-112 C-14-116 14-116 20-112
  """
const wine = "M-23.5-84 C-14-80 14-80 23.5-84 C24-66 14-56 0-54 C-14-56-24-66-23.5-84Z"
const glass_shine = "M-17-103 C-21-90-21-76-15-66 M-1-46 L-1-14 M-15 1 Q-8 3-1 3"

pub fn paint(pen: Pen, lighting: Lighting) {
  for light in lighting.shining() { paint_reflection(pen, light.position.x, light.strength) }
  paint_bottle(pen, Vector { x: -492.0, y: -20.0 }, lighting)
  paint_glass(pen, Vector { x: 480.0, y: 6.0 }, lighting)
}

fn paint_reflection(pen: Pen, x: F64, strength: F64) {
  pen.save()
  pen.global_composite_operation = :screen
  pen.translate(x, 10)
  pen.scale(1, 0.33)
  brush.glow(pen, Vector {}, 130.0, rgb(255.0, 140.0, 56.0), min(0.24 * strength, 0.26))
  pen.restore()
}

// The dark patch under something that stands at `foot`, which fades as it's lifted.
pub fn paint_footprint(pen: Pen, foot: Vector, radius: F64, lift: F64 = 0.0) {
  pen.save()
  pen.translate(foot.x, foot.y + 2.0)
  pen.scale(1, 0.26)
  brush.glow(pen, Vector {}, 2.4 * radius, rgb(0.0, 0.0, 0.0), 1.0 / (1.0 + lift / 60.0))
  pen.restore()
}

fn paint_bottle(pen: Pen, foot: Vector, lighting: Lighting) {
  light = lighting.brightness_at(foot - Vector { y: 120.0 })
  paint_footprint(pen, foot, 27.0)
  pen.save()
  pen.translate(foot.x, foot.y)
  pen.fill_style = rgb(14.0, 20.0, 12.0).lit(light).css()
  pen.fill(Path2D(bottle))
  paper = rgb(170.0, 122.0, 76.0).lit(light)
  pen.fill_style = brush.gradient(pen, Vector { x: -27.0 }, Vector { x: 27.0 }, [
    (0.0, paper.css(opacity: 0.12)),
    (0.8, paper.css(opacity: 0.8)),
    (1.0, paper.css(opacity: 0.5)),
  ])
  pen.fill(Path2D(bottle_label))
  paint_shine(pen, bottle_shine, light)
  pen.restore()
}

fn paint_glass(pen: Pen, foot: Vector, lighting: Lighting) {
  light = lighting.brightness_at(foot - Vector { y: 80.0 })
  paint_footprint(pen, foot, 14.0)
  pen.save()
  pen.translate(foot.x, foot.y)
  pen.fill_style = rgb(150.0, 14.0, 30.0).lit(light).css(opacity: 0.9)
  pen.fill(Path2D(wine))
  clear = rgb(255.0, 220.0, 190.0).lit(light)
  pen.fill_style = clear.css(opacity: 0.1)
  pen.fill(Path2D(glass))
  pen.stroke_style = clear.css(opacity: 0.45)
  pen.line_width = 0.9
  pen.stroke(Path2D(glass))
  paint_shine(pen, glass_shine, light)
  pen.restore()
}

fn paint_shine(pen: Pen, shape: Str, light: F64) {
  pen.stroke_style = rgb(255.0, 214.0, 150.0).lit(light).css(opacity: 0.75)
  pen.line_width = 2
  pen.line_cap = :round
  pen.stroke(Path2D(shape))
}
