// The creatures that the child asks for. Each is only a list of where shadows should fall, in
// millimeters on a stretch of wall that's 2400 wide and 1500 high.
import ./swing { Placement, Swing }
import ./thing { Thing }
import ./vector { Vector }

// `pace` is how many ticks pass in a millisecond.
pub table Creature | title: Str   | pace: F64 {
  dragon           | "Dragon"     | 0.72
  snail            | "Snail"      | 0.8
  rabbit           | "Rabbit"     | 0.9
  roadrunner       | "Roadrunner" | 1.0
  anglerfish       | "Anglerfish" | 1.1
  dinosaur         | "Dinosaur"   | 1.2
}

pub fn Creature.next(self) -> Creature? { Creature.all.get(Int(self) + 1) }

pub fn Creature.swings(self) -> List<Swing> { swing.hang(@placements()) }

fn Creature.placements(self) -> List<Placement> {
  match self {
    :dragon => dragon
    :snail => snail
    :rabbit => rabbit
    :roadrunner => roadrunner
    :anglerfish => anglerfish
    :dinosaur => dinosaur
  }
}

const dragon: List<Placement> = [
  place(:woolly_sock, (780, 960), (1430, 900)),   // Body
  flip(:striped_sock, (1480, 900), (2000, 430)),  // Neck and snout
  flip(:comb, (1330, 880), (1060, 90)),           // Wing
  flip(:long_sock, (900, 1040), (90, 640)),       // Tail
  place(:baby_sock, (900, 1090), (1110, 1420)),   // Back leg
  place(:baby_sock, (1340, 1090), (1570, 1410)),  // Front leg
  place(:teaspoon, (1480, 110), (1830, 480)),     // Horn
  place(:teaspoon, (2050, 690), (1640, 480)),     // Jaw
]

const snail: List<Placement> = [
  place(:ladle, (1850, 1210), (660, 740)),          // Shell
  place(:striped_sock, (1250, 1130), (1980, 730)),  // Neck
  place(:long_sock, (1400, 1060), (230, 1290)),     // Tail
  place(:comb, (900, 1260), (1620, 1160)),          // Frill
  place(:teaspoon, (1980, 740), (1780, 220)),       // Eyes
  place(:teaspoon, (1980, 760), (2260, 300)),
]

const rabbit: List<Placement> = [
  place(:ladle, (1650, 700), (680, 1330)),        // Haunch
  flip(:woolly_sock, (850, 1100), (1450, 900)),   // Chest
  place(:soup_spoon, (960, 830), (1950, 650)),    // Head
  place(:wooden_spoon, (1680, 740), (1460, 60)),  // Ears
  place(:wooden_spoon, (1700, 720), (1120, 220)),
  place(:teaspoon, (1120, 1200), (450, 1180)),    // Tail
  place(:baby_sock, (1440, 1000), (1720, 1360)),  // Paw
  flip(:comb, (1780, 1420), (2300, 1420)),        // Grass
]

const roadrunner: List<Placement> = [
  place(:woolly_sock, (800, 740), (1450, 820)),     // Body
  place(:wooden_spoon, (1330, 1130), (1620, 380)),  // Neck
  place(:ladle, (2080, 470), (1420, 400)),          // Head and beak
  place(:comb, (1730, 290), (1300, 350)),           // Crest
  place(:long_sock, (900, 800), (200, 380)),        // Tail feathers
  place(:wooden_spoon, (950, 780), (600, 130)),
  place(:wooden_spoon, (920, 760), (200, 850)),
  place(:baby_sock, (1050, 990), (1100, 1400)),  // Legs
  place(:baby_sock, (1320, 1020), (1600, 1310)),
]

const anglerfish: List<Placement> = [
  place(:ladle, (300, 850), (1620, 850)),         // Body
  place(:wooden_spoon, (1800, 740), (480, 860)),  // Flank
  flip(:woolly_sock, (950, 780), (1720, 690)),    // Back and snout
  flip(:comb, (1250, 1130), (1980, 1250)),        // Teeth
  place(:wooden_spoon, (800, 980), (220, 540)),   // Tail
  place(:wooden_spoon, (820, 680), (220, 1160)),
  place(:teaspoon, (1550, 560), (2230, 190)),  // Lure
]

const dinosaur: List<Placement> = [
  place(:ladle, (1780, 250), (920, 1080)),       // Body
  flip(:woolly_sock, (1300, 740), (1950, 300)),  // Head
  flip(:comb, (1520, 590), (2090, 790)),         // Jaw
  flip(:long_sock, (1080, 940), (80, 800)),      // Tail
  place(:baby_sock, (980, 960), (1040, 1410)),   // Legs
  place(:baby_sock, (1220, 960), (1560, 1370)),
  place(:teaspoon, (1250, 760), (1700, 1000)),  // Arm
]

// Looking from the handle or the cuff to the tip, a heel or a comb's teeth are on the right.
fn place(thing: Thing, from: (Int, Int), to: (Int, Int)) -> Placement {
  Placement { thing, from: on_wall(from), to: on_wall(to) }
}

// The same, with the heel or the teeth on the left.
fn flip(thing: Thing, from: (Int, Int), to: (Int, Int)) -> Placement {
  Placement { ..place(thing, from, to), is_flipped: true }
}

fn on_wall(spot: (Int, Int)) -> Vector { Vector { x: F64(spot.0), y: F64(spot.1) } }
