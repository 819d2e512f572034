// The things themselves. They're drawn from the same poses as their shadows, by casting from the
// eye in place of the lamp.
import ../game
import ../rules/light { Point }
import ../rules/swing { Pose }
import ./paths

pub view Mobile(eye: Point) {
  live back_to_front = game.frozen_poses.sorted_by(pose => pose.knot.z)

  <g class="mobile">
    <linearGradient id="thread-fade" x2="0" y1="1200" y2="1700" gradientUnits="userSpaceOnUse">
      <stop offset="0" stop-color="#fff3dc" stop-opacity="0"/>
      <stop offset="1" stop-color="#fff3dc"/>
    </linearGradient>
    <path class="wires" d={paths.of_wires(game.outline, eye)}/>
    for i, pose in @back_to_front key i { <Hanging pose={pose} eye={eye}/> }
    <Swinging eye={eye}/>
  </g>
}

// The swinging thing is always drawn on top, so that the player never loses sight of it.
view Swinging(eye: Point) {
  if game.swinging_pose is some(pose) { <Hanging pose={pose} eye={eye}/> }
}

view Hanging(pose: Pose, eye: Point) {
  <g class="hanging">
    <path class="thread" d={paths.of_thread(pose, eye)}/>
    <Painted pose={pose} eye={eye}/>
  </g>
}

pub view Painted(pose: Pose, eye: Point) {
  live shapes = pose.seen_from(eye).map(paths.of_patch)

  <path class="ink" d={@shapes.join("")}/>
  for i, shape in @shapes key i {
    <path class="paint" d={shape} fill={pose.solids[i].color} stroke={pose.solids[i].color}/>
  }
}
