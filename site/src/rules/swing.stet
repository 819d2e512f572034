// A thing on its thread. It swings toward the lamp twice for each full turn, and then it repeats,
// so a pose that was missed always comes around again.
import math { tau }
import ./light { Point, Spot, lamp }
import ./patch { Patch, Square, is_among, is_middle, is_under }
import ./solid { Solid }
import ./thing { Thing }
import ./vector { Vector }

pub const ticks_per_turn = 9_000

// A moment in a swing.
pub type Tick = Int where 0 <= it < ticks_per_turn

const hook_y = 190.0

// A thing swings this much of its distance from the lamp, to each side of its hook.
const reach = 0.42

// The mark comes late in the swing toward the lamp, when the thing has begun to slow down.
const mark_phase = tau / 7.0

// Where on the wall the shadows of a thing's two ends should fall.
pub data Placement { thing: Thing, from: Vector, to: Vector, is_flipped: Bool = false }

pub type Swing {
  pub readonly thing: Thing,
  pub readonly mark: Tick,  // The outline is made from the pose at this moment.
  placed_at: Tick,          // This is the mark too, unless a player has chosen another.
  hook: Vector,
  thread_length: F64,
  widest_angle: F64,
  hanging: List<Solid>,  // These are measured from the knot, with the thread straight down.
}

// Where a thing and its thread are in the room.
pub data Pose { hook: Vector, knot: Vector, solids: List<Solid> }

// The marks come at uneven times, so that keeping a beat earns one star at best.
pub fn hang(placements: [Placement]) -> List<Swing> {
  List.filled_by(
    placements.size,
    i => Swing.through(placements[i], 2_200 + (1_700 + i * 1_300) % 2_300),
  )
}

// Finds where to hang a thing, and how to tie it, for its shadow to be in place at `mark`.
pub fn Swing.through(placement: Placement, mark: Tick) -> Swing {
  thing = placement.thing
  span = placement.to - placement.from
  scale = span.length() / thing.length
  tie = Vector { x: thing.knot_x, y: thing.knot_y }
  bulb = Vector.at(lamp)
  knot = bulb.toward(placement.from, 1.0 / scale) + placement.orient(tie)
  drop = knot.y - hook_y
  widest_angle = (reach * (bulb.z - knot.z) / drop).atan()
  angle = widest_angle * mark_phase.sin()
  thread_length = drop / angle.cos()

  Swing {
    thing,
    mark,
    placed_at: mark,
    hook: knot - Vector { y: thread_length }.swung(angle),
    thread_length,
    widest_angle,
    hanging: moved(thing.solids(), corner => placement.orient(corner - tie).swung(-angle)),
  }
}

pub fn Swing.marked_at(self, mark: Tick) -> Swing {
  claim result.mark == mark and result.thing == @thing

  // Choosing another moment for the outline doesn't change how the thing moves.
  claim every tick: Tick {
    if @pose_at(tick) returns pose { identical(result.pose_at(tick), pose) }
  }

  Swing { ..self, mark }
}

fn Placement.orient(self, offset: Vector) -> Vector {
  facing = if @is_flipped { offset.swung(tau / 2.0) } else { offset }
  facing.tilted((@to - @from).direction())
}

// How far the thing has turned, how far it has swung, and where that leaves its knot.
fn Swing.motion_at(self, tick: Tick) -> (F64, F64, Vector) {
  turn = tau * F64(tick - @placed_at) / F64(ticks_per_turn)
  angle = @widest_angle * (mark_phase + 2.0 * turn).sin()
  (turn, angle, @hook + Vector { y: @thread_length }.swung(angle))
}

pub fn Swing.pose_at(self, tick: Tick) -> Pose {
  (turn, angle, knot) = @motion_at(tick)
  Pose {
    hook: @hook,
    knot,
    solids: moved(@hanging, corner => knot + corner.turned(turn).swung(angle)),
  }
}

// Takes the point, halfway through the thing, whose shadow falls on `spot` when the thing is as it
// was placed, and gives where that point is in the room at `tick`.
pub fn Swing.follow(self, spot: Vector, tick: Tick) -> Vector {
  (_, placed_angle, placed_knot) = @motion_at(@placed_at)
  bulb = Vector.at(lamp)
  offset = (spot.toward(bulb, placed_knot.z / bulb.z) - placed_knot).swung(-placed_angle)
  (turn, angle, knot) = @motion_at(tick)
  knot + offset.turned(turn).swung(angle)
}

fn moved(solids: [Solid], move: fn(Vector) -> Vector) -> List<Solid> {
  solids.map(solid => Solid { color: solid.color, corners: solid.corners.map(move) })
}

// The spot is among those where the rays from `source` through the solid's corners land.
pub spec fn is_behind(spot: Spot, solid: Solid, source: Point) -> Bool {
  opaque

  is_among(spot, solid.corners.map(corner => light.landing(source, corner.rounded())))
}

// Some solid is between the lamp and the middle of the square.
pub spec fn Pose.darkens(self, square: Square) -> Bool {
  any solid in @solids {
    any spot: Spot { is_middle(spot, square) and is_behind(spot, solid, lamp) }
  }
}

// The patch of wall that each solid hides from `source`.
pub fn Pose.seen_from(self, source: Point) -> List<Patch> {
  claim result.size == @solids.size
  claim every i in 0..result.size {
    every spot: Spot {
      result[i].covers(spot) == is_behind(spot, @solids[i], source)
    }
  }

  @solids.map(solid => patch_behind(solid, source))
}

fn patch_behind(solid: Solid, source: Point) -> Patch {
  claim every spot: Spot { result.covers(spot) == is_behind(spot, solid, source) }

  landings = solid.corners.map(corner => light.cast(source, corner.point()))
  prove landings == solid.corners.map(corner => light.landing(source, corner.rounded()))
  Patch.around(landings)
}

pub fn Pose.shadow(self) -> List<Patch> {
  claim every square: Square { is_under(square, result) == @darkens(square) }

  // What's drawn is the true shadow everywhere, and not only where it's scored.
  claim result.size == @solids.size
  claim every i in 0..result.size {
    every spot: Spot { result[i].covers(spot) == is_behind(spot, @solids[i], lamp) }
  }

  @seen_from(lamp)
}
