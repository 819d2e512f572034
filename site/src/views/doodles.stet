// What the child draws on the wall once a creature is finished. None of it is shadow.
import ../game
import ../rules/creature { Creature }
import ../rules/light { lamp }
import ../rules/pin { Pin }
import ./paths

pub view Doodles() {
  if game.goal is :creature(made) {
    <Features creature={made}/>
  } else if game.frozen_poses.first() is some(body) {
    // Even edge on and at its smallest, the woolly sock's shadow reaches this far from its knot's.
    <g transform="translate({paths.cast(lamp, body.knot)})">
      <Eye x={-52.0} y={0.0}/>
      <Eye x={52.0} y={-12.0}/>
    </g>
  }
}

// Each of these is well inside its thing, so its shadow is always on the thing's.
fn eyes(creature: Creature) -> List<Pin> {
  match creature {
    :dragon => [Pin { index: 1, x: 1740.0, y: 430.0 }]
    :snail => [Pin { index: 4, x: 1817.0, y: 316.0 }, Pin { index: 5, x: 2208.0, y: 385.0 }]
    :rabbit => [Pin { index: 2, x: 1790.0, y: 640.0 }]
    :roadrunner => [Pin { index: 2, x: 1640.0, y: 410.0 }]
    :anglerfish => [Pin { index: 2, x: 1680.0, y: 650.0 }]
    :dinosaur => [Pin { index: 1, x: 1760.0, y: 260.0 }]
  }
}

// Each of these is in a sock's toe or a spoon's bowl.
const dragon_snout = Pin { index: 1, x: 2000.0, y: 430.0 }
const snail_shell = Pin { index: 0, x: 980.0, y: 840.0 }
const snail_head = Pin { index: 1, x: 1980.0, y: 730.0 }
const rabbit_nose = Pin { index: 2, x: 1900.0, y: 705.0 }
const anglerfish_lure = Pin { index: 6, x: 2104.0, y: 259.0 }
const dinosaur_snout = Pin { index: 1, x: 1950.0, y: 300.0 }

view Features(creature: Creature) {
  <g class="doodles">
    match creature {
      :dragon => <Pinned pin={dragon_snout}><Flame/></Pinned>
      :snail => {
        <Pinned pin={snail_shell}>
          <Crayon
            color="#ffb45a"
            line="M950 860a35 35 0 0 1 70 0 80 80 0 0 1-160 0 125 125 0 0 1 250 0 170 170 0 0 1-340 0 210 210 0 0 1 420 0"
          />
        </Pinned>
        <Pinned pin={snail_head}><Crayon color="#ff8fab" line="M1930 780q60 60 125 10"/></Pinned>
      }
      :rabbit => {
        <Pinned pin={rabbit_nose}>
          <Crayon color="#e0697a" line="M1900 690l210-70M1900 705l230 10M1895 720l200 90"/>
        </Pinned>
      }
      :roadrunner => <Crayon color="#2f8f8b" line="M330 1130h380M190 1240h480M400 1350h300"/>
      :anglerfish => {
        <Pinned pin={anglerfish_lure}>
          <Crayon
            color="#fffbe0"
            line="M2100 100v-90M2260 110l60-70M2300 250l90 10M2230 390l60 70M1950 140l-60-60"
          />
        </Pinned>
        <Crayon color="#3f8fc4" line="M2130 900a30 30 0 1 0-1 0M2240 790a45 45 0 1 0-1 0"/>
      }
      :dinosaur => {
        <Pinned pin={dinosaur_snout}>
          <Crayon
            color="#d8413f"
            line="M2240 400l70-70 20 50 90-80M2250 520l90-30v55l120-25M2230 640l90 20-25 50 110 40"
          />
        </Pinned>
      }
    }
    for i, eye in eyes(creature) key i {
      <Pinned pin={eye}><Eye x={eye.x} y={eye.y}/></Pinned>
    }
  </g>
}

// A drawing follows its pin, shrinks with the shadow and faces the way that its thing does. It
// isn't flattened, so it still shows when the thing is edge on.
view Pinned(pin: Pin, children: view()) {
  live landing = pin.landing(game.swings, game.frozen)

  // The picture has no room for a drawing that's larger than in a perfect game.
  (place, size) = (@landing.place, min(@landing.size, 1.0))
  across = if @landing.is_mirrored { -size } else { size }

  <g transform="translate({place.x} {place.y}) scale({across} {size}) translate({-pin.x} {-pin.y})">
    children()
  </g>
}

view Eye(x: F64, y: F64) {
  <g class="eye">
    <circle cx={x} cy={y} r="44" fill="#fffbe0"/>
    <circle cx={x + 13.0} cy={y + 3.0} r="21" fill="#1d1430"/>
  </g>
}

view Crayon(color: Literal, line: Str) {
  <path class="crayon" d={line} stroke={color} pathLength="1"/>
}

view Flame() {
  <g class="flame">
    <path
      fill="#e8482f"
      d="M1990 575c150-10 250-50 400-160l-40 110 220-40-130 110 170 70-200 20 110 120c-220-40-330-190-530-230z"
    />
    <path
      fill="#ffd23f"
      d="M2060 580c90 0 160-20 240-60l-15 55 130 5-90 50 60 80c-130-30-200-110-325-130z"
    />
  </g>
}
