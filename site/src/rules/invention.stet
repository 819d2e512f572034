// The mobile for an invention, which is hung at random from a seed and has no outline.
import math { tau }
import random
import ./swing { Placement, Swing }
import ./thing { Thing }
import ./vector { Vector }

pub const seed_count = 1_000_000
pub type Seed = Int where 0 <= it < seed_count

pub const limb_count = 6
const middle = Vector { x: 1250.0, y: 850.0 }

pub fn mobile(seed: Seed) -> List<Swing> { swing.hang(arrange(seed)) }

// The body comes first, and the limbs stick out all around it.
fn arrange(seed: Seed) -> List<Placement> {
  var rng = random.new(seed)
  var limbs = rng.sample([Thing.teaspoon, :soup_spoon, :wooden_spoon, :ladle], 3)
    + rng.sample([Thing.baby_sock, :striped_sock, :long_sock], 2)
  limbs.push(:comb)
  rng.shuffle(edit limbs)

  lean = tau * rng.float()
  var placements: List<Placement> = [
    Placement {
      thing: :woolly_sock,
      from: middle + Vector { x: -400.0, y: -110.0 }.tilted(lean),
      to: middle + Vector { x: 360.0, y: -110.0 }.tilted(lean),
    },
  ]
  for i, limb in limbs {
    outward = Vector { x: 1.0 }.tilted(tau * (F64(i) + 0.6 * rng.float()) / F64(limb_count))
    from = middle + Vector { x: 250.0 * outward.x }
    to = from + outward * (420.0 + 1.3 * limb.length)
    placements.push(Placement { thing: limb, from, to, is_flipped: rng.chance(0.5) })
  }

  placements
}
