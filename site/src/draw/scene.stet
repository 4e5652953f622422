// The picture of a shift, from back to front.
import ../rules/grip { Struggle }
import ../rules/shift { Shift }
import ../rules/vector { Vector, xy }
import ./chick_art { ChickPose }
import ./fish_art { FishPose, draw_fish }
import ./guides
import ./landscape
import ./osprey_art { draw_osprey }
import ./pen { Pen }
import ./shore
import ./spray
import ./underwater

pub fn draw(pen: Pen, shift: Shift, chicks: List<ChickPose>? = none) {
  // A fish is painted only where it's glimpsed, unless it's falling or in the talons.
  claim before draw_fish(_, species, pose) {
    shift.glimpses().any(seen => seen.species == species and identical(seen.image, pose.place))
      or shift.lake.fish.any(fish => fish.is_falling() and identical(fish.position, pose.place))
      or (shift.lake.ledger.held?.species == species and identical(carried_at(shift), pose.place))
  }

  // And no fish is left unpainted.
  claim every seen in shift.glimpses() { is_painted_at(seen.image) }
  claim every fish in shift.lake.fish {
    if fish.is_falling() { is_painted_at(fish.position) }
  }

  claim if shift.lake.ledger.held is not none { is_painted_at(carried_at(shift)) }

  // The waves that are painted are the ones that bend the view.
  claim before underwater.waterline(_, surface) { identical(surface, shift.surface()) }

  // The rest of what's in the water is seen by the same eye, through the same waves.
  claim before underwater.Viewpoint.sees(viewpoint, _) {
    identical(viewpoint.eye, shift.bird.eye()) and identical(viewpoint.surface, shift.surface())
  }

  // The shadow and the splashes that are painted are the ones that frighten the fish.
  claim before underwater.draw_shadow(_, _, shadow) { identical(shadow, shift.shadow()) }
  claim before underwater.draw_splash_ring(_, _, ring) {
    shift.lake.splashes.any(splash => identical(splash, ring))
  }

  claim every splash in shift.lake.splashes {
    any underwater.draw_splash_ring(_, _, ring) returned _ { identical(splash, ring) }
  }

  landscape.draw(pen, shift.hour, shift.seconds())
  underwater.draw(pen, shift)
  spray.draw_veil(pen, shift)
  shore.draw(pen, shift.nest, chicks)
  guides.draw(pen, shift.bird, shift.mark)
  for fish in shift.lake.fish {
    some(:falling(velocity)) = fish.plight else continue
    draw_fish(pen, fish.species, FishPose {
      place: fish.position,
      facing: 1.0,
      angle: velocity.y * 0.3,
    })
  }

  draw_catch(pen, shift)
  draw_osprey(pen, shift.bird)
  underwater.draw_surface(pen, shift.surface())
  spray.draw(pen, shift)
}

spec fn is_painted_at(place: Vector) -> Bool {
  any draw_fish(_, _, pose) returned _ { identical(pose.place, place) }
}

// The title gives away where its first fish really is.
pub fn draw_explained(pen: Pen, shift: Shift) {
  claim before Pen.label(_, text, place, _, _) {
    if text == "Where it is" {
      shift.lake.fish.size > 0 and identical(place, shift.lake.fish[0].position - xy(0.7, 0.0))
    }
  }

  draw(pen, shift)
  (fish, image) = (shift.lake.fish[0], shift.glimpses()[0].image)
  pen.faded(0.3, () => draw_fish(pen, fish.species, FishPose {
    place: fish.position,
    facing: fish.facing,
  }))

  guides.draw_mark(pen, fish.position)
  pen.label("Where it looks", image - xy(0.7, 0.0), :right, "#ffffff")
  pen.label("Where it is", fish.position - xy(0.7, 0.0), :right, guides.gold)
}

// How far a fish's tail swings, and how fast.
table wriggle(struggle: Struggle) -> (F64, F64) {
  :limp      => (0.3, 5.0)
  :tensing   => (0.35, 50.0)
  :thrashing => (1.3, 26.0)
}

fn carried_at(shift: Shift) -> Vector { shift.bird.position - xy(0.0, 0.12) }

fn draw_catch(pen: Pen, shift: Shift) {
  fish = shift.lake.ledger.held else return
  (swing, rate) = wriggle(shift.grip.struggle())
  bend = swing * (shift.seconds() * rate).sin()
  place = carried_at(shift)
  if shift.grip.struggle() != :limp {
    guides.draw_warning(pen, place, fish.species.length / 2.0, bend.abs())
  }

  draw_fish(pen, fish.species, FishPose {
    place,
    facing: shift.bird.posture.facing,
    bend,
    angle: bend * 0.22,
  })
}
