import ./light { lamp }
import ./round { judge, outline_poses }
import ./score

fn score_when_late(creature: Creature, ms: F64) -> Int {
  swings = creature.swings()
  judge(swings, swings.map(hung => hung.mark + (ms * creature.pace).to_int_clamped())).score()
}

// Tries a moment in every hundred ticks. Nothing moves 50 mm in half of that time.
pub fn expect_room_to_swing(swings: [Swing]) {
  for hung in swings {
    for tick in 0..swing.ticks_per_turn by 100 {
      for solid in hung.pose_at(tick).solids {
        expect solid.corners.all(corner => 50.0 < corner.z < Vector.at(lamp).z - 150.0)
      }
    }
  }
}

test "every creature is made with just one comb" {
  expect Creature.all.all(creature => creature.placements().count(it => it.thing == :comb) == 1)
}

test "nothing swings into the wall or the lamp" {
  expect_room_to_swing(each(Creature.all).swings())
}

test "every outline fits on the wall" {
  for pose in outline_poses(each(Creature.all).swings()) {
    for patch in pose.shadow() {
      expect patch.corners.all(spot => 0 <= spot.x <= 24_000 and 0 <= spot.y <= 15_000)
    }
  }
}

test "perfect timing scores 100, good timing earns three stars, and bad timing none" {
  creature = each(Creature.all)
  expect score_when_late(creature, 0.0) == 100
  expect score.stars(score_when_late(creature, 35.0)) == 3
  expect score.stars(score_when_late(creature, -700.0)) == 0
}

test "each creature leads on to the next, and the dinosaur is the last" {
  expect Creature.all.filter_map(creature => creature.next())
    == [:snail, :rabbit, :roadrunner, :anglerfish, :dinosaur]
  expect Creature.dinosaur.next() is none
}
