// The game in progress.
import ./rules/album { Attempt }
import ./rules/creature { Creature }
import ./rules/round { Round, judge, outline_poses, poses }
import ./rules/score
import ./saved
import ./sound

// A hidden tab gets no frames, so a long gap counts as a short one.
const longest_step = 250

pub var subject = Creature.dragon
var current = Round(Creature.dragon.swings())
pub var is_gallery_open = false

// These change only at a press, so what's worked out from them isn't redone on each frame.
pub live swings = @current.swings
pub live frozen = @current.frozen

pub live is_over = @current.is_over()
pub live outline = outline_poses(@swings)
pub live frozen_poses = poses(@swings, @frozen)
pub live swinging_pose = @current.swinging_pose()
pub live tally = judge(@swings, @frozen)
pub live stars = score.stars(@tally.score())

task keep_swinging {
  run while not @is_over and not @is_gallery_open

  var last_frame = await Window.next_frame()
  loop {
    now = await Window.next_frame()
    @current.advance(((now - last_frame) * @subject.pace).round().to_int_clamped(0, longest_step))
    last_frame = now
  }
}

// The pause keeps a double click from wasting the next thing too.
pub action freeze() {
  skip if running

  thing = @swings.get(@frozen.size)?.thing else return
  @current.freeze()
  sound.freeze(thing)
  if @is_over { finish() }
  await sleep(250ms)
}

fn finish() {
  saved.record(@subject, Attempt { points: @tally.score(), frozen: @frozen })
  sound.finish(@stars)
}

pub fn thaw() {
  @current.thaw()
  focus_main_button()
}

pub fn start(choice: Creature) {
  @subject = choice
  @current = Round(choice.swings())
  close_gallery()
}

pub fn start_over() { start(@subject) }

pub fn open_gallery() { @is_gallery_open = true }

pub fn close_gallery() {
  @is_gallery_open = false
  focus_main_button()
}

// Otherwise the next Space would press whichever button was used last.
pub fn focus_main_button() { Window.focus("main-button") }
