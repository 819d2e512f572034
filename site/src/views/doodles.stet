// What the child draws on the wall once a creature is finished. None of it is shadow.
import ../game
import ../rules/creature { Creature }
import ../rules/light { lamp }
import ./paths

pub view Doodles() {
  if game.goal is :creature(made) {
    <Features creature={made}/>
  } else if game.frozen_poses.first() is some(body) {
    <g transform="translate({paths.cast(lamp, body.knot)})">
      <Eye x={-52.0} y={0.0}/>
      <Eye x={52.0} y={-12.0}/>
    </g>
  }
}

view Features(creature: Creature) {
  <g class="doodles">
    match creature {
      :dragon => {
        <Flame/>
        <Eye x={1740.0} y={430.0}/>
      }
      :snail => {
        <Crayon
          color="#ffb45a"
          line="M950 860a35 35 0 0 1 70 0 80 80 0 0 1-160 0 125 125 0 0 1 250 0 170 170 0 0 1-340 0 210 210 0 0 1 420 0"
        />
        <Crayon color="#ff8fab" line="M1930 780q60 60 125 10"/>
        <Eye x={1817.0} y={316.0}/>
        <Eye x={2208.0} y={385.0}/>
      }
      :rabbit => {
        <Crayon color="#e0697a" line="M1900 690l210-70M1900 705l230 10M1895 720l200 90"/>
        <Eye x={1790.0} y={640.0}/>
      }
      :roadrunner => {
        <Crayon color="#2f8f8b" line="M330 1130h380M190 1240h480M400 1350h300"/>
        <Eye x={1640.0} y={410.0}/>
      }
      :anglerfish => {
        <Crayon
          color="#fffbe0"
          line="M2100 100v-90M2260 110l60-70M2300 250l90 10M2230 390l60 70M1950 140l-60-60"
        />
        <Crayon color="#3f8fc4" line="M2130 900a30 30 0 1 0-1 0M2240 790a45 45 0 1 0-1 0"/>
        <Eye x={1680.0} y={650.0}/>
      }
      :dinosaur => {
        <Crayon
          color="#d8413f"
          line="M2240 400l70-70 20 50 90-80M2250 520l90-30v55l120-25M2230 640l90 20-25 50 110 40"
        />
        <Eye x={1760.0} y={260.0}/>
      }
    }
  </g>
}

view Eye(x: F64, y: F64) {
  <g class="eye">
    <circle cx={x} cy={y} r="44" fill="#fffbe0"/>
    <circle cx={x + 13.0} cy={y + 3.0} r="21" fill="#1d1430"/>
  </g>
}

view Crayon(color: Literal, line: Str) {
  <path class="crayon" d={line} stroke={color} pathLength="1"/>
}

view Flame() {
  <g class="flame">
    <path
      fill="#e8482f"
      d="M1990 575c150-10 250-50 400-160l-40 110 220-40-130 110 170 70-200 20 110 120c-220-40-330-190-530-230z"
    />
    <path
      fill="#ffd23f"
      d="M2060 580c90 0 160-20 240-60l-15 55 130 5-90 50 60 80c-130-30-200-110-325-130z"
    />
  </g>
}
