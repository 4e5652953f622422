// One turn at fishing, from leaving the nest to the changeover.
import json { Json }
import ./dive { Dive, Finish, Launch, reachable_mark }
import ./drop_rules { fallen, has_fallen_or_lain, has_fallen_to }
import ./fish { Fish, Plight, is_same_fish }
import ./frights { Cause, Shadow, is_reached, spread }
import ./grip { Grip, Struggle }
import ./hours { Hour }
import ./lake { Lake }
import ./ledger { Entry, Fate, delivered_grams }
import ./nest { Nest, nest_position }
import ./optics { apparent }
import ./osprey { Osprey }
import ./sight
import ./splash_causes { is_drop_splash, is_entry_splash }
import ./vector { Vector, xy }
import ./water { Surface }

pub type Shift {
  pub readonly hour: Hour,
  pub readonly nest: Nest,
  pub readonly lake: Lake,
  pub readonly bird: Osprey,
  // The place that the bird is aiming at, or last aimed at.
  pub readonly mark: Vector = Vector {},
  pub readonly launch: Launch? = none,
  // The ids of the fish that the talons have come within reach of, since the latest fold.
  pub readonly reached: List<Int> = [],
  pub readonly dives: List<Dive> = [],
  pub readonly grip: Grip = Grip {},
  pub readonly is_over: Bool = false,
}
  // However a shift ends, it leaves no fish unrecorded, in the talons or out of them.
  claim if @is_over {
    @lake.ledger.held is none and @lake.fish.all(fish => fish.plight is none)
  }
  // No splash ever reaches a fish that's more than 6 m from where it began.
  claim every splash in @lake.splashes { splash.radius <= splash.range <= 6.0 }
  // Every dive that's begun ends up in the record, once, however the shift ends.
  claim (@launch is not none) == @bird.is_diving() and if @is_over { @launch is none }
  claim every pub method except [fold] { dives_begun(self) == dives_begun(old self) }
  // A dive's record has a place for each of the lake's fish, and for no other.
  claim every dive in @dives { dive.launch.fish.size == @lake.fish.size }
  claim if @launch is some(launch) { launch.fish.size == @lake.fish.size }
  // Nothing rewrites a dive, whether it's under way or finished.
  claim every pub method except [fold] { @launch is none or identical(@launch, old @launch) }
  claim every pub method {
    @dives.size >= old @dives.size and identical(@dives[..old @dives.size], old @dives)
  }
  // What's recorded stays as it is, and nothing is added once the shift is over.
  claim every pub method {
    @lake.ledger.entries.starts_with(old @lake.ledger.entries)
      and if old @is_over { @is_over and @lake.ledger == old @lake.ledger }
  }
  // A fish is delivered only at the nest, and only from the talons.
  claim every pub method {
    every entry in @lake.ledger.entries[(old @lake.ledger.entries).size..] {
      entry.fate == :dropped or (is_at_nest(@bird) and old @lake.ledger.held == entry.fish)
    }
  }
  // No move costs an egg or a chick while the mate is sitting, or changes how long it can sit.
  claim every pub method {
    identical(@nest.patience, old @nest.patience)
      and if @nest.waited < @nest.patience { @nest.young == old @nest.young }
  }
  // No press of the player's makes a splash or frightens a fish. Only time passing does.
  claim every pub method except [advance] {
    identical(@lake.splashes, old @lake.splashes)
      and @lake.fish.size == old @lake.fish.size
      and every id, before in old @lake.fish { @lake.fish[id].is_fleeing() == before.is_fleeing() }
  }
  // Nor does one stun a fish, move a stunned one or change its time, except by catching it.
  claim every pub method except [advance] {
    every id, before in old @lake.fish {
      if before.is_stunned() or @lake.fish[id].is_stunned() {
        identical(@lake.fish[id], before) or @lake.ledger.held?.id == id
      }
    }
  }
  claim every pub method {
    @lake.fish.size == old @lake.fish.size
      and every id, before in old @lake.fish { is_same_fish(before, @lake.fish[id]) }
  }

// A shift once kept its falling fish in a field of that name, which an older save still has. Such a
// fish was recorded as it was let go, so the field can be skipped.
pub Shift is Json { removed = ["falling"] }

const landing_range = 1.2
const lowest_hover = 1.4
const plunge_splash_range = 3.6
const flop_splash_range = 6.0
const dragging_height = 0.15

pub fn Shift.new(hour: Hour, nest: Nest, fish: [Fish]) -> Shift {
  // No stunned or falling fish is left over from an earlier shift.
  claim every one in result.lake.fish { one.plight is none }

  bird = Osprey { position: nest_position + xy(3.6, 1.1), velocity: xy(4.0, 1.0) }
  Shift { hour, nest, lake: Lake(fish), bird }
}

pub fn Shift.seconds(self) -> F64 { @nest.waited }
pub fn Shift.surface(self) -> Surface { Surface { wind: @hour.wind, seconds: @seconds() } }
pub fn Shift.shadow(self) -> Shadow { Shadow.cast_by(@bird.position, @hour.sun_slant) }

pub fn Shift.glimpses(self) -> List<sight.Glimpse> {
  // Every fish in the water is seen once, by this bird's eye, through this hour's waves as they are
  // at this moment.
  spec present = @lake.fish.filter(fish => not fish.is_caught or fish.is_stunned())
  spec waves = Surface { wind: @hour.wind, seconds: @nest.waited }
  claim result.size == present.size
  claim every index, fish in present {
    result[index].species == fish.species
      and result[index].is_fleeing == fish.is_fleeing()
      and identical(result[index].stun_left, fish.stun_left())
      and identical(result[index].image, apparent(@bird.eye(), waves, fish.position))
  }

  sight.glimpses(@bird.eye(), @surface(), @lake.fish)
}

// A plunge that can get no deeper ends with the talons open, unless the caller `will_strike` there.
pub fn Shift.advance(edit self, seconds: F64, steer: Vector, will_strike: Bool = false) {
  // A calm fish takes flight exactly when this bird's shadow, or a splash, has reached where it
  // really is.
  spec shadow = Shadow.cast_by(old @bird.position, old @hour.sun_slant)
  claim every id, before in old @lake.fish {
    if not before.is_fleeing() {
      @lake.fish[id].is_fleeing()
        == (not old @is_over
          and not before.is_caught
          and is_reached(before.position, shadow, old @lake.splashes))
    }
  }

  // No fish in the water ever flees from the shadow of a bird that's beneath it.
  claim every id, before in old @lake.fish {
    if not before.is_fleeing() and old @bird.position.y < before.position.y <= 0.0 {
      @lake.fish[id].fright?.cause != Cause.shadow
    }
  }

  // Every splash is an earlier one that has spread, or has just been made by the talons or by a
  // dropped fish.
  claim if not old @is_over {
    every splash in @lake.splashes {
      (old @lake.splashes).any(earlier => identical(splash, spread(earlier, seconds)))
        or is_entry_splash(splash, old @bird.motion, @bird.position, @surface())
        or is_drop_splash(splash, old self, self, seconds)
    }
  }

  // A fish that's brought to the nest is delivered. Until then it stays in the talons, unless the
  // grip gives out or the last of the young is lost.
  claim if old @lake.ledger.held is some(fish) {
    if is_at_nest(@bird) {
      @lake.ledger.entries.last() == Entry { fish, fate: :delivered }
    } else if @lake.ledger.held is none {
      @grip.hold <= 0.0 or @nest.young == 0
    } else {
      @lake.ledger.held == fish
    }
  }

  // A dropped fish falls, lies stunned and is gone, by the same seconds as the mate's.
  claim if not @is_over {
    identical(@nest.waited, old @nest.waited + seconds) and every id, before in old @lake.fish {
      if before.plight is not none { has_fallen_or_lain(before, @lake.fish[id], seconds) }
    }
  }

  // So does one that slips from the talons.
  claim if old @lake.ledger.held is some(fish) and @lake.ledger.held is none and not @is_over {
    if @bird.position.y >= 0.0 {
      has_fallen_to(@lake.fish[fish.id], fallen(@bird.position, @bird.velocity, seconds))
    }
  }

  // Gliding clear of the water costs no grip.
  claim if steer == Vector {} and @bird.position.y >= 0.15 { identical(@grip.hold, old @grip.hold) }

  // A shift ends at the nest or with the last of the young, and not otherwise.
  claim if not old @is_over { @is_over == (is_at_nest(@bird) or @nest.young == 0) }

  if @is_over { return }
  @move_lake_and_bird(seconds, steer, will_strike)
  @follow_caught(seconds, steer != Vector {})
  @end_if_due()

  // This is a claim of the type's, which is proved much sooner when it's stated alone.
  prove every id, before in old @lake.fish { is_same_fish(before, @lake.fish[id]) }
}

// The fish swim first, so they meet the shadow where it was as the step began.
fn Shift.move_lake_and_bird(edit self, seconds: F64, steer: Vector, will_strike: Bool) {
  // Nothing is recorded or ended yet, and the mate's clock has run for the whole step.
  claim @lake.ledger == old @lake.ledger and @is_over == old @is_over
  claim identical(@nest.waited, old @nest.waited + seconds)

  // Nothing has touched a dropped fish yet, so follow_caught moves it on from where it began.
  claim every id, before in old @lake.fish {
    if before.plight is none {
      @lake.fish[id].plight is none
    } else {
      identical(@lake.fish[id], before) and @lake.ledger.held?.id != id
    }
  }

  // So far, only the talons can have made a new splash.
  claim every splash in @lake.splashes {
    (old @lake.splashes).any(earlier => identical(splash, spread(earlier, seconds)))
      or is_entry_splash(splash, old @bird.motion, @bird.position, @surface())
  }

  @lake.advance(seconds, @shadow())
  @nest.advance(seconds)
  @bird.advance(seconds, steer, @load())
  @follow_dive(will_strike)
}

// A fish that reaches the nest is delivered, even if the last of the young is lost in the same
// step.
fn Shift.end_if_due(edit self) {
  if @nest.young == 0 and @bird.is_diving() { @finish_dive(:cut_short) }
  if @is_home() { @end(:delivered) } else if @nest.young == 0 { @end(:dropped) }
}

spec fn dives_begun(shift: Shift) -> Int {
  shift.dives.size + (if shift.launch is none { 0 } else { 1 })
}

spec fn is_at_nest(bird: Osprey) -> Bool {
  bird.motion == :flying and bird.position.distance_to(nest_position) <= 1.2
}

fn Shift.end(edit self, fate: Fate) {
  proved require not @bird.is_diving()
  claim identical(self, Shift { ..old self, lake: @lake, is_over: true })
  claim if old @lake.ledger.held is some(fish) {
    @lake.ledger.entries.last() == Entry { fish, fate }
  }

  claim @lake.fish.size == old @lake.fish.size and every id, before in old @lake.fish {
    identical(@lake.fish[id], Fish { ..before, plight: none })
  }

  // Any other new record is of a dropped fish.
  claim @lake.ledger.entries.starts_with(old @lake.ledger.entries)
  claim every entry in @lake.ledger.entries[(old @lake.ledger.entries).size..] {
    entry.fate == :dropped or (entry.fate == fate and old @lake.ledger.held == entry.fish)
  }

  @lake.abandon_dropped()
  @lake.settle(fate)
  @is_over = true
}

fn Shift.is_home(self) -> Bool {
  @bird.motion == :flying and @bird.position.distance_to(nest_position) <= landing_range
}

pub fn Shift.can_aim(self) -> Bool {
  is_free = @bird.motion == :flying and @lake.ledger.held is none and not @is_over
  is_clear = @bird.position.y >= lowest_hover and @bird.position.x > 1.5
  @bird.motion == :hovering or (is_free and is_clear)
}

// Hovers, and marks the place to dive at. Like the moves below, it does nothing out of its turn.
pub fn Shift.aim(edit self, wanted: Vector) {
  if not @can_aim() { return }
  @mark = reachable_mark(@bird.position, wanted)
  @bird.motion = :hovering
  @bird.face(@mark.x - @bird.position.x)
}

pub fn Shift.stop_hovering(edit self) {
  if @bird.motion == :hovering { @bird.motion = :flying }
}

pub fn Shift.fold(edit self) {
  // A dive's record starts from this bird's view, and from where the fish really are.
  claim if old @bird.motion == :hovering and not @is_over {
    @launch is some(launch)
      and identical(launch.fish, @lake.fish)
      and identical(launch.eye, old @bird.eye())
      and identical(launch.surface, @surface())
      and identical((launch.from, launch.mark), (@bird.position, @mark))
      and identical(@dives, old @dives)
  } else {
    identical(self, old self)
  }

  if @bird.motion != :hovering or @is_over { return }
  @launch = Launch {
    from: @bird.position,
    eye: @bird.eye(),
    mark: @mark,
    surface: @surface(),
    fish: @lake.fish,
  }

  @reached = []
  @bird.fold(@mark)
}

pub fn Shift.swing_feet(edit self) {
  if @bird.motion == :stooping { @bird.motion = :reaching }
}

pub fn Shift.strike(edit self) {
  // A strike catches a fish exactly when one is really at the talons, wherever the mark is.
  spec talons = old @bird.position
  claim if old @lake.ledger.held is none {
    match @lake.ledger.held {
      some(caught) => (old @lake.fish)[caught.id].is_in_grasp(talons)
      none =>
        old @bird.motion != :plunging or not (old @lake.fish).any(fish => fish.is_in_grasp(talons))
    }
  }

  // A fish that has been caught before can be caught again only while it has stunned time left.
  // Either way, the grip is fresh.
  claim if old @lake.ledger.held is none and @lake.ledger.held is some(caught) {
    fish = (old @lake.fish)[caught.id]
    (not fish.is_caught or (fish.stun_left() is some(left) and left > 0.0))
      and identical(@grip, Grip { hold: 1.0, seconds: 0.0 })
  }

  if @bird.motion != :plunging or @is_over { return }
  caught = @lake.snatch(@bird.position)
  @grip = Grip {}
  miss: Finish = if @bird.is_spent() { :closed_when_spent } else { :closed_on_water }
  @finish_dive(if caught is some(id) { :caught(id) } else { miss })
}

fn Shift.follow_dive(edit self, will_strike: Bool) {
  claim identical(@lake.fish, old @lake.fish) and @lake.ledger == old @lake.ledger
  claim identical(@nest, old @nest) and @is_over == old @is_over

  // No dive slips into the water without a splash.
  claim if old @bird.motion is :stooping | :reaching and @surface().covers(@bird.position) {
    @lake.splashes.size == old @lake.splashes.size + 1
  }

  talons = @bird.position
  if @bird.motion == :plunging { @reached = with_reached(@reached, @lake.fish, talons) }
  match @bird.motion {
    :stooping if @surface().covers(talons) => {
      @lake.splash(talons, flop_splash_range)
      @finish_dive(:belly_flop)
    }
    :reaching if @surface().covers(talons) => {
      @lake.splash(talons, plunge_splash_range)
      @bird.motion = :plunging
    }
    :plunging if @bird.is_spent() and not will_strike => @finish_dive(:never_closed)
    :surfacing if talons.y >= 0.0 and @bird.velocity.y > 0.0 => @bird.motion = :flying
    else => return
  }
}

fn with_reached(take reached: List<Int>, fish: [Fish], talons: Vector) -> List<Int> {
  claim every id: Int {
    result.has(id) == (reached.has(id) or (0 <= id < fish.size and fish[id].is_in_grasp(talons)))
  }

  var ids = reached
  for id, one in fish {
    if one.is_in_grasp(talons) and not ids.has(id) { ids.push(id) }
  }

  ids
}

fn Shift.finish_dive(edit self, finish: Finish) {
  claim identical(self, Shift {
    ..old self,
    launch: none,
    dives: @dives,
    bird: Osprey { ..old @bird, motion: :surfacing },
  })

  // It ends with where the talons and the fish really are now.
  claim old @launch is some(launch)
    and identical(@dives, old @dives + [Dive(launch, finish, @bird.position, @lake.fish, @reached)])

  launch = @launch.take() else panic("every dive begins with a launch")
  @dives.push(Dive(launch, finish, @bird.position, @lake.fish, @reached))
  @bird.motion = :surfacing
}

// The weight in the talons, in kilograms.
fn Shift.load(self) -> F64 { F64(@lake.ledger.held?.grams else 0) / 1000.0 }

// What the fish in the talons is doing, if there is one.
pub fn Shift.struggle(self) -> Struggle? { @lake.ledger.held.map(_ => @grip.struggle()) }

// Moves on the fish in the talons, and then those that have been dropped.
fn Shift.follow_caught(edit self, seconds: F64, is_beating: Bool) {
  claim identical(self, Shift { ..old self, lake: @lake, grip: @grip })
  claim @lake.fish.size == old @lake.fish.size
  claim every id, before in old @lake.fish {
    is_same_fish(before, @lake.fish[id])
      and (before.is_fleeing() or not @lake.fish[id].is_fleeing())
      and if old @lake.ledger.held?.id != id { has_fallen_or_lain(before, @lake.fish[id], seconds) }
  }

  claim @lake.ledger.entries.starts_with(old @lake.ledger.entries)
  claim every entry in @lake.ledger.entries[(old @lake.ledger.entries).size..] {
    entry.fate == :dropped
  }

  claim @lake.ledger.held == old @lake.ledger.held
    or (@lake.ledger.held is none and @grip.hold <= 0.0 and not @is_home())
  claim if old @lake.ledger.held is some(fish)
      and @lake.ledger.held is none
      and @bird.position.y >= 0.0 {
    has_fallen_to(@lake.fish[fish.id], fallen(@bird.position, @bird.velocity, seconds))
  }

  claim every splash in @lake.splashes {
    (old @lake.splashes).any(earlier => identical(splash, earlier))
      or is_drop_splash(splash, old self, self, seconds)
  }

  claim if not is_beating and @bird.position.y >= 0.15 { identical(@grip.hold, old @grip.hold) }

  if not @is_home() { @haul(seconds, is_beating) }
  @lake.follow_dropped(seconds)
}

fn Shift.haul(edit self, seconds: F64, is_beating: Bool) {
  claim identical(self, Shift { ..old self, lake: @lake, grip: @grip })
  claim identical(@lake.splashes, old @lake.splashes)
  claim identical(@lake, old @lake) or (@lake.ledger.held is none and @grip.hold <= 0.0)
  claim if not is_beating and @bird.position.y >= 0.15 { identical(@grip.hold, old @grip.hold) }

  if @lake.ledger.held is none or @bird.motion != :flying { return }
  @grip.advance(seconds, @load(), is_beating, @bird.position.y < dragging_height)
  if @grip.hold <= 0.0 { @let_go() }
}

pub fn Shift.let_go(edit self) {
  claim @lake.ledger.held is none
  claim delivered_grams(@lake.ledger.entries) == delivered_grams(old @lake.ledger.entries)

  // It starts to fall from the talons, as fast as the bird is going. One that's let go under
  // water has nowhere to fall, and is gone at once.
  claim match old @lake.ledger.held {
    some(fish) if @bird.position.y >= 0.0 => identical(@lake.fish[fish.id].position, @bird.position)
      and identical(@lake.fish[fish.id].plight, some(Plight.falling(@bird.velocity)))
      and @lake.ledger.entries == old @lake.ledger.entries
    some(fish) => @lake.ledger.entries
        == old @lake.ledger.entries + [Entry { fish, fate: :dropped }]
      and identical(@lake.fish, old @lake.fish)
    none => identical(self, old self)
  }

  if @bird.position.y >= 0.0 {
    @lake.start_fall(@bird.position, @bird.velocity)
  } else {
    @lake.settle(:dropped)
  }
}
