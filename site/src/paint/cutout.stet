// The pieces of paper that the villain is cut from, and how they're posed. As he's cut he faces
// left, and is measured from his feet.
import browser
import ../rules/vector { Vector }
import ../rules/villain { Villain }
import ./brush { Color, Pen, rgb }

// They're listed from the back to the front.
pub table Piece | color: Color {
  cape          | rgb(150.0, 26.0, 30.0)
  legs          | rgb(176.0, 146.0, 108.0)
  coat          | rgb(222.0, 190.0, 142.0)
  head          | rgb(250.0, 226.0, 182.0)
  mustache      | rgb(40.0, 24.0, 24.0)
  hat           | rgb(222.0, 190.0, 142.0)
  arm           | rgb(240.0, 212.0, 164.0)
}

// A shape inside another is a hole, such as his eye, and lets the light through.
pub fn Piece.outline(self) -> Str {
  match self {
    :cape => """
      M-4-134 L10-144 Q22-152 34-168 Q34-150 28-138 Q38-132 44-118 Q58-90 88-70 Q70-74 66-52
      Q56-64 45-42 Q37-58 25-46 Q20-70 6-92Z
      """
    :legs => """
      M-4-90 L-27-50 Q-28-47-26-44 L-18-8 Q-28-4-36-7 Q-41-9-42-15 Q-46-2-32 0 L-10 0 L-11-9 L-17-46
      L4-70 L7-42 Q7-39 10-37 L31-16 Q28-6 19-4 Q14-4 12-9 Q11 1 23 0 Q34-3 41-15 L36-20 L17-43
      L20-84Z
      """
    :coat => "M-14-134 Q-22-112-9-96 L-12-78 L2-82 Q14-70 34-60 Q24-76 22-90 Q26-112 14-140Z"
    :head => """
      M9-182 L-23-180 L-28-171 L-25-169 Q-42-169-50-155 Q-40-160-29-157 L-29-152 L-27-148 L-24.5-151.5
      L-22-147.5 L-19.5-151.5 L-17-148 L-15-152 L-8-156 Q-12-142-27-142 Q-29-134-42-126 Q-22-124-9-136
      L-4-130 L8-137 Q5-146 10-155 L17-158 Q12-168 9-182Z M-22-168 L-5-173 Q-6-161-18-162Z
      """
    :mustache => """
      M-20-156 Q-32-150-42-147 C-56-143-68-148-65-157 C-63-163-55-162-56-157 C-58-160-62-158-61-155
      C-59-148-44-152-30-158Z
      """
    :hat => """
      M-42-185 Q-34-178-23-181 Q-22-204-30-222 Q-9-230 13-226 Q7-206 9-184 Q20-185 27-192 Q25-179 9-176
      Q-12-172-30-175 Q-40-177-42-185Z M-19-185 L5-187.5 L5-191 L-19-188.5Z
      """
    :arm => """
      M0-132 L-32-103 L-58-113 Q-66-127-78-128 Q-87-126-92-119 Q-85-123-79-123 L-71-118 Q-85-122-92-114
      L-96-105 Q-90-112-83-114 L-72-112 Q-84-110-88-103 L-89-94 Q-85-102-79-105 L-69-106 Q-74-101-73-92
      Q-69-100-62-105 L-33-91 L7-117 Q8-128 0-132Z
      """
  }
}

pub const shoulder = Vector { x: -1.0, y: -123.0 }
pub const hip = Vector { x: 6.0, y: -86.0 }
pub const cheek = Vector { x: -12.0, y: -151.0 }
const neck = Vector { x: 0.0, y: -138.0 }
const hat_brim = Vector { x: 20.0, y: -182.0 }

// Places on his hat, face, chest, waist, hand, arm, collar, cape and legs that are solid paper.
const solid_places = [
  (-8.0, -212.0),
  (-6.0, -192.0),
  (-8.0, -164.0),
  (2.0, -116.0),
  (8.0, -90.0),
  (-70.0, -114.0),
  (-36.0, -101.0),
  (26.0, -138.0),
  (36.0, -104.0),
  (54.0, -72.0),
  (-14.0, -60.0),
  (14.0, -42.0),
]

// A flame may only have grazed him, so each mark goes to the nearest solid place that's still
// clean, for as long as there is one.
pub fn burn_places(marks: [Vector]) -> List<Vector> {
  var clean = solid_places.map(((x, y)) => Vector { x, y }), burnt = List<Vector>()
  for mark in marks {
    place = clean.min_by(it => it.distance_to(mark)) else mark
    clean.retain(it => it != place)
    burnt.push(place)
  }

  burnt
}

expect burn_places([Vector { y: -120.0 }; 2])
  == [Vector { x: 2.0, y: -116.0 }, Vector { x: 8.0, y: -90.0 }]

// Turns the pen so that a piece's outline lands where he's holding it.
pub fn pose(pen: Pen, piece: Piece, villain: Villain, seconds: F64) {
  (fright, glee) = (villain.fright, villain.glee)
  shiver = fright * 0.022 * (31.0 * seconds).sin()
  chuckle = glee * glee * 0.06 * (13.0 * seconds).sin() * max((1.3 * seconds).sin(), 0.0)
  waddle = if villain.manner is :walking { 0.06 * (16.0 * seconds).sin() } else { 0.0 }
  pen.rotate(villain.sway + waddle)
  pen.scale(-villain.facing, 1)
  if piece == :legs { return }

  // He leans back and swells as he draws breath, and lunges as he blows.
  full = villain.fullness()
  heave = if villain.manner is :blowing(_) { -0.2 * full } else { 0.14 * full }
  turn_about(pen, hip, 0.24 * fright - 0.16 * glee + heave + shiver + 0.015 * (0.9 * seconds).sin())
  match piece {
    :cape =>
      turn_about(pen, shoulder, 2.2 * villain.facing * villain.sway - 0.3 * glee + 0.12 * fright)
    :arm => turn_about(
      pen,
      shoulder,
      0.55 * fright + 0.42 * glee - 0.5 * full + 0.07 * (1.4 * seconds).sin(),
    )
    :head | :mustache | :hat => turn_about(pen, neck, 0.1 * fright + 0.22 * glee + chuckle)
    :coat => {
      pen.translate(hip.x + 14.0, 0)
      pen.scale(1.0 + 0.5 * full, 1)
      pen.translate(-hip.x - 14.0, 0)
    }
    :legs => {}
  }

  if piece == :hat {
    turn_about(pen, hat_brim, 0.4 * fright * fright - 2.0 * shiver)
  }
}

fn turn_about(pen: Pen, pin: Vector, angle: F64) {
  pen.translate(pin.x, pin.y)
  pen.rotate(angle)
  pen.translate(-pin.x, -pin.y)
}
