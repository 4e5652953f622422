// The chicks in the nest. A chick's shapes are in meters from its seat, with x toward its beak.
import ../rules/brood { Chick, DayNumber }
import ../rules/nest { nest_position }
import ../rules/season { Season }
import ../rules/vector { Vector, xy }
import ./pen { Pen }

pub data ChickPose { day: DayNumber, is_begging: Bool, is_drooping: Bool }

// The chicks that are in the nest, eldest first. There's no list until the eggs have hatched.
pub fn nestlings(season: Season) -> List<ChickPose>? {
  day = season.today.number
  if season.phase == :fishing {
    if not season.today.is_feeding() { return none }

    // A weak chick droops all day, even once it has eaten.
    return season.today.brood_now().chicks.map(chick => pose(chick, day, chick.is_weak))
  }

  // At the season's end, the well chicks have flown.
  season.latest_report().brood.chicks.filter_map(chick => match chick.health() {
    :well if season.phase == :summary => some(pose(chick, day, false))
    :weak => some(pose(chick, day, true))
    :well | :lost => none
  })
}

fn pose(chick: Chick, day: DayNumber, is_weak: Bool) -> ChickPose {
  ChickPose { day, is_begging: chick.hunger() > 0, is_drooping: is_weak }
}

// A chick's size, and the color of its coat as the down gives way to feathers.
table growth(day: DayNumber) -> (F64, Str) {
  1 => (1.0, "#a8977f")
  2 => (1.25, "#a8977f")
  3 => (1.6, "#8f7a62")
  4 => (1.95, "#6f5843")
}

// The eldest is on the left.
pub fn draw_chicks(pen: Pen, chicks: [ChickPose], seconds: F64) {
  for index, chick in chicks {
    (size, coat) = growth(chick.day)
    across = (F64(index) - F64(chicks.size - 1) / 2.0) * (0.14 + 0.2 * size)
    pace = if chick.is_drooping { 1.2 } else if chick.is_begging { 9.0 } else { 3.0 }
    bob = (seconds * pace + F64(index) * 2.0).sin()
    facing = if across < 0.0 { -1.0 } else { 1.0 }
    pen.placed(nest_position + xy(across, 0.02 * bob), xy(facing, 1.0) * size, 0.0, () => {
      draw_chick(pen, chick, coat, bob)
    })
  }
}

fn draw_chick(pen: Pen, chick: ChickPose, coat: Str, bob: F64) {
  (head, tilt) = if chick.is_drooping {
    (xy(0.11, 0.16), -0.75)
  } else if chick.is_begging {
    (xy(0.01, 0.33), 0.85)
  } else {
    (xy(0.0, 0.25), 0.15)
  }

  pen.oval(xy(0.0, 0.03), xy(0.13, if chick.is_drooping { 0.14 } else { 0.18 }), coat)
  pen.line([xy(0.0, 0.1), head], 0.11, coat)
  pen.oval(xy(-0.05, 0.05), xy(0.02 + 0.015 * F64(chick.day), 0.11), "#4a352990")

  // A weak chick begs too, but feebly.
  gape = if not chick.is_begging { 0.0 } else if chick.is_drooping { 0.15 } else { 0.45 }
  pen.placed(head, xy(1.0, 1.0), tilt + 0.1 * bob, () => {
    draw_head(pen, gape * (1.0 + 0.3 * bob), chick.is_drooping)
  })
}

fn draw_head(pen: Pen, gape: F64, is_eye_shut: Bool) {
  (hinge, bill) = (xy(0.06, -0.01), xy(0.13, 0.0))
  (upper, lower) = (hinge + bill.rotated(gape), hinge + bill.rotated(-gape))
  pen.polygon([hinge, upper, lower], "#e8654f")
  pen.polygon([hinge, hinge + xy(0.0, 0.05), upper], "#22252c")
  pen.polygon([hinge, hinge - xy(0.0, 0.035), lower], "#22252c")
  pen.dot(Vector {}, 0.1, "#f0e6d2")
  pen.oval(xy(0.0, 0.01), xy(0.08, 0.024), "#7b6651")
  pen.oval(xy(0.04, 0.015), xy(0.016, if is_eye_shut { 0.005 } else { 0.016 }), "#111111")
}
