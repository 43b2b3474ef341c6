// Made-up line art for each kind of view.
import random { Rng }
import ./pen { Pen, Point, arc, orbit, tilt }

pub fn mechanism(edit pen: Pen, edit dice: Rng) {
  large = min(pen.breadth / 2.0, pen.length * 0.34)
  var wheels: List<(Point, F64)> = [((large, 0.0), large)]
  for index in 1..12 {
    (last, last_radius) = wheels[index - 1]
    radius = large * ((if index % 2 == 1 { 0.36 } else { 0.62 }) + dice.float() * 0.14)
    distance = last_radius + radius - large * 0.1
    centre = orbit(last, (distance, distance), if last.1 > 0.0 { -0.08 } else { 0.05 })
    if centre.0 + radius > pen.length or centre.1.abs() + radius > pen.breadth / 2.0 { break }
    wheels.push((centre, radius))
  }

  (end, end_radius) = wheels[wheels.size - 1]
  shift = (pen.length - end.0 - end_radius) / 2.0
  for (centre, radius) in wheels {
    gear(edit pen, (centre.0 + shift, centre.1), radius, large * 0.1, 4 + dice.below(3))
  }
}

fn gear(edit pen: Pen, centre: Point, radius: F64, tooth: F64, holes: Int) {
  corners = 4 * (radius / tooth * 3.0).to_int_clamped(8, 40)
  pen.draw(:solid, List.filled_by(corners, corner => {
    reach = if corner % 4 < 2 { radius } else { radius - tooth }
    orbit(centre, (reach, reach), F64(corner) / F64(corners))
  }))

  web = radius - tooth * 1.7
  pen.circle(centre, web, ink: :fine)
  pen.circle(centre, web * 0.24)
  pen.circle(centre, web * 0.12, ink: :fine)
  for hole in 0..holes {
    pen.circle(
      orbit(centre, (web * 0.62, web * 0.62), F64(hole) / F64(holes)),
      web * 0.24,
      ink: :fine,
    )
  }

  pen.mark(centre)
  if radius > tooth * 6.0 { pen.mark((centre.0 - web, centre.1)) }
}

pub fn section(edit pen: Pen, edit dice: Rng) {
  (count, step) = pen.divide(0.3)
  shaft = pen.breadth * 0.08
  var outer = List<Point>(), inner = List<Point>()
  for index in 0..count {
    is_end = index == 0 or index == count - 1
    wall = pen.breadth * (if is_end { 0.22 } else { 0.32 + 0.09 * F64(dice.below(3)) })
    bore = if is_end { shaft } else { min(wall - pen.breadth * 0.17, pen.breadth * 0.17) }
    for along in [max(F64(index), 0.4) * step, min(F64(index + 1), F64(count) - 0.4) * step] {
      outer.push((along, wall))
      inner.push((along, bore))
    }

    if index % 3 != 2 {
      pen.mark(
        (
          (F64(index) + 0.5) * step,
          (wall + bore) * (if pen.marks.size % 2 == 0 { -0.5 } else { 0.5 }),
        )
      )
    }
  }

  wall_edge = outer + inner.reversed()
  for side in [-1.0, 1.0] { pen.draw(:solid, wall_edge.map(it => (it.0, it.1 * side))) }

  for at in 0..outer.size by 2 {
    pen.hatch(inner[at], outer[at + 1])
    pen.hatch((outer[at].0, -outer[at].1), (inner[at + 1].0, -inner[at].1))
  }

  pen.rectangle((step * 0.12, -shaft), (pen.length - step * 0.12, shaft))
  pen.draw(:chain, [(0.0, 0.0), (pen.length, 0.0)])
}

pub fn exploded(edit pen: Pen, edit dice: Rng) {
  (count, step) = pen.divide(0.5)
  pen.draw(:chain, [(0.0, 0.0), (pen.length, 0.0)])
  for index in 0..count {
    is_sleeve = index % 2 == 0
    radius =
      min(pen.breadth / 2.0, step) * ((if is_sleeve { 0.3 } else { 0.7 }) + dice.float() * 0.3)
    (middle, half) = ((F64(index) + 0.5) * step, step * (if is_sleeve { 0.24 } else { 0.08 }))
    pen.drum(middle - half, middle + half, radius)
    face(edit pen, middle - half, radius, if is_sleeve { 0 } else { 6 })
    pen.mark((middle + half + radius * tilt / 2.0, 0.0))
  }
}

// The bore and the bolt holes in the face of a drum.
fn face(edit pen: Pen, along: F64, radius: F64, holes: Int) {
  pen.draw(:solid, arc((along, 0.0), (radius * 0.4 * tilt, radius * 0.4)))
  for hole in 0..holes {
    centre = orbit((along, 0.0), (radius * 0.8 * tilt, radius * 0.8), F64(hole) / F64(holes))
    pen.draw(:fine, arc(centre, (radius * 0.08 * tilt, radius * 0.08)))
  }
}

// A stepped base with a column on it, which carries arms if there's room.
pub fn perspective(edit pen: Pen, edit dice: Rng) {
  radius = min(pen.breadth, pen.length * 1.3) / 2.0
  var level = pen.length - radius * tilt
  for share in [1.0, 0.55 + dice.float() * 0.1, 0.3] {
    top = level - radius * (0.12 + dice.float() * 0.14)
    pen.drum(top, level, radius * share)
    face(edit pen, top, radius * share, 8)
    pen.mark((top, radius * share * (if pen.marks.size % 2 == 0 { -0.95 } else { 0.95 })))
    level = top
  }

  ball = radius * 0.18
  pen.drum(ball, level, radius * 0.06)
  pen.circle((ball, 0.0), ball)
  pen.mark((ball, ball / 2.0))
  arms = ((level - ball * 3.0) / ball / 1.3).to_int_clamped(0, 5)
  for arm in 0..arms {
    aside = radius * (0.88 - 0.13 * F64(arm)) * (if arm % 2 == 0 { -1.0 } else { 1.0 })
    (elbow, rod) = (level - ball * 1.2 * F64(arm + 1), radius * 0.014)
    pen.rectangle((elbow - rod, 0.0), (elbow + rod, aside))
    pen.rectangle((ball, aside - rod), (elbow + rod, aside + rod))
    pen.rectangle((elbow - rod * 3.0, -rod * 7.0), (elbow + rod * 3.0, rod * 7.0))
    pen.circle((ball, aside), ball * (0.3 + dice.float() * 0.3))
  }
}

pub fn flowchart(edit pen: Pen) {
  (count, step) = pen.divide(0.38)
  (wide, deep) = (pen.breadth * 0.4, step * 0.3)
  barb = min(wide, deep) * 0.1
  pen.draw(:fine, [(step / 2.0, 0.0), (pen.length - step / 2.0, 0.0)])
  for index in 0..count {
    at = (F64(index) + 0.5) * step
    if index % 3 == 2 {
      side = pen.breadth / 2.0
      pen.draw(:fine, [(at, wide), (at, side), (at - step, side), (at - step, wide)])
      pen.draw(:solid, [(at - deep, 0.0), (at, wide), (at + deep, 0.0), (at, -wide)])
    } else {
      pen.rectangle((at - deep, -wide), (at + deep, wide))
    }

    if index > 0 {
      pen.draw(:solid, [(at - deep, 0.0), (at - deep * 1.3, barb), (at - deep * 1.3, -barb)])
    }

    pen.words((at, 0.0), if pen.runs_down { wide } else { deep }, min(wide, deep) * 0.4)
    pen.mark((at, if index % 2 == 0 { -wide } else { wide }))
  }
}

pub fn diagram(edit pen: Pen, edit dice: Rng) {
  (count, step) = pen.divide(0.4)
  for index in 0..count {
    at = (F64(index) + 0.5) * step
    for side in [-pen.breadth, pen.breadth] {
      (near, far) = (side * 0.14, side * (0.32 + 0.08 * F64(dice.below(3))))
      pen.draw(:fine, [(at, 0.0), (at, near)])
      pen.rectangle((at - step * 0.4, near), (at + step * 0.4, far))
      pen.words(
        (at, (near + far) / 2.0),
        min(step * 0.5, pen.breadth * 0.16),
        min(step, pen.breadth) * 0.08,
      )
      pen.mark((at, far))
    }
  }

  pen.rectangle((0.0, pen.breadth * -0.015), (pen.length, pen.breadth * 0.015))
}

pub fn graph(edit pen: Pen, edit dice: Rng) {
  (half, length) = (pen.breadth / 2.0, pen.length)
  (waves, decay) = (12.0 + dice.float() * 14.0, 0.5 + dice.float() * 4.0)
  pen.rectangle((0.0, -half), (length, half))
  for tick in 1..10 {
    share = F64(tick) / 10.0
    pen.draw(:fine, [(length * share, half), (length * share, half * 0.9)])
  }

  curve = List.filled_by(121, step => {
    share = F64(step) / 120.0
    (length * share, half * -0.85 * (share * waves).sin() * (-share * decay).exp())
  })

  pen.draw(:chain, [(0.0, 0.0), (length, 0.0)])
  pen.draw(:fine, curve)
  for step in [12, 55, 90] { pen.mark(curve[step]) }
}
