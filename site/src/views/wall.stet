// The outline, and the shadows that fall on it.
import ../game
import ../rules/light { lamp }
import ../saved
import ./doodles { Doodles }
import ./paths

pub view Wall() {
  live outline = paths.of_shadows(game.outline)
  live frozen = paths.of_shadows(game.frozen_poses)
  live shows_hint = saved.settings.has_hints and game.goal.has_outline()

  <g class="wall" class.unmarked={game.is_over or not game.goal.has_outline()}>
    <clipPath id="inside-outline"><path d={@outline}/></clipPath>
    if game.goal.has_outline() { <Tracing name="outline" shape={@outline}/> }
    <path class="wire-shadow" d={paths.of_wires(game.outline, lamp)}/>
    for i, pose in game.frozen_poses key i {
      <path class="thread-shadow" d={paths.of_thread(pose, lamp)}/>
    }
    // The whole shadow is tinted as a spill, and the part that's inside is then painted over.
    <path class="frozen-shadow" d={@frozen}/>
    <path class="well-placed" d={@frozen} clip-path="url(#inside-outline)"/>
    if @shows_hint and game.swinging is some(index) {
      <Tracing name="hint" shape={paths.of_patches(game.outline[index].shadow())}/>
    }
    <SwingingShadow/>
    if game.is_awake { <Doodles/> }
  </g>
}

view SwingingShadow() {
  if game.swinging_pose is some(pose) {
    <path class="thread-shadow" d={paths.of_thread(pose, lamp)}/>
    <path class="swinging-shadow" d={paths.of_patches(pose.shadow())}/>
  }
}

// A line around a shape that's made of many patches. The mask hides the seams between them.
view Tracing(name: Literal, shape: Str) {
  <g class="tracing {name}">
    <mask id="around-{name}">
      <path d={shape} stroke="white" stroke-width="40"/>
      <path d={shape} stroke="black" stroke-width="3"/>
    </mask>
    <path class="area" d={shape}/>
    <path class="edge" d={shape} mask="url(#around-{name})"/>
  </g>
}
