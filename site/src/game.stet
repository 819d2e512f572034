// The game in progress.
import ./rules/creature { Creature }
import ./rules/round { Round, judge, outline_poses, poses }

// A hidden tab gets no frames, so a long gap counts as a short one.
const longest_step = 250

pub var subject = Creature.dragon
var current = Round(Creature.dragon.swings())

// These change only at a press, so what's worked out from them isn't redone on each frame.
pub live swings = @current.swings
pub live frozen = @current.frozen

pub live is_over = @current.is_over()
pub live outline = outline_poses(@swings)
pub live frozen_poses = poses(@swings, @frozen)
pub live swinging_pose = @current.swinging_pose()
pub live tally = judge(@swings, @frozen)

task keep_swinging {
  run while not @is_over

  var last_frame = await Window.next_frame()
  loop {
    now = await Window.next_frame()
    @current.advance(((now - last_frame) * @subject.pace).round().to_int_clamped(0, longest_step))
    last_frame = now
  }
}

// The pause keeps a double click from wasting the next thing too.
pub action freeze() {
  skip if running

  @current.freeze()
  await sleep(250ms)
}

pub fn thaw() {
  @current.thaw()
  focus_main_button()
}

pub fn start_over() {
  @current = Round(@swings)
  focus_main_button()
}

// Otherwise the next Space would press whichever button was used last.
pub fn focus_main_button() { Window.focus("main-button") }
