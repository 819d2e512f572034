// The round in progress, and what each press does to it.
import ./address
import ./focus
import ./names
import ./panels
import ./presses
import ./rules/album { Attempt }
import ./rules/creature { Creature }
import ./rules/dare { Dare }
import ./rules/gain { Gain }
import ./rules/invention
import ./rules/pause { Move, Press }
import ./rules/round { Round, judge, outline_poses, still_poses }
import ./rules/score
import ./rules/subject { Subject }
import ./saved
import ./sound

// A hidden tab gets no frames, so a long gap counts as a short one.
const longest_step = 250

pub var goal: Subject = if address.linked_dare is some(dare) {
  :dare(dare)
} else {
  :creature(:dragon)
}

var current = Round(@goal.swings())

// These change only at a press, so what's worked out from them isn't redone on each frame.
pub live swings = @current.swings
pub live frozen = @current.frozen
pub live redone = @current.redo?.index  // This and the next are a thing's index.
pub live swinging = @current.swinging()

pub live is_over = @current.is_over()
pub live outline = outline_poses(@swings)
pub live frozen_poses = still_poses(@swings, @frozen, @redone)
pub live swinging_pose = @current.swinging_pose()
pub live tally = judge(@swings, @frozen, redone: @redone)

// An invention can't be wrong, so it gets every star.
pub live stars = score.stars(if @goal.has_outline() { @tally.score() } else { 100 })
pub live is_awake = @is_over and @stars > 0

live shows_gains = @is_over and @goal.has_outline() and saved.settings.has_hints
pub live gains: List<Gain?>? = if @shows_gains { gain.gains(@swings, @frozen) } else { none }

pub live invented: Dare? = if @is_over and @goal is :invention(seed) {
  names.with_present_name(Dare { seed, marks: @frozen })
} else {
  none
}

task keep_swinging {
  run while not @is_over and panels.shown is none

  var last_frame = await Window.next_frame()
  loop {
    now = await Window.next_frame()
    @current.advance((in_ticks(now) - in_ticks(last_frame)).clamp(0, longest_step))
    last_frame = now
  }
}

// Times are rounded, and not the gaps between them, so the errors don't add up on a fast screen.
fn in_ticks(ms: F64) -> Int {
  pace = if @redone is none { @goal.pace() } else { @goal.redo_pace() }
  (ms * pace).round().to_int() else panic("a frame's time is finite")
}

pub fn freeze(press: Press) {
  if not presses.allow(:freeze, press) { return }
  index = @swinging else return
  @current.freeze()
  sound.freeze(@swings[index].thing)
  if @is_over { finish() }
  presses.pause_for(:froze, press)
}

fn finish() {
  if @goal is :creature(made) {
    saved.record(made, Attempt { points: @tally.score(), frozen: @frozen })
  }

  if @invented is some(monster) { names.keep_monster(monster) }
  sound.finish(@stars)
}

pub fn unfreeze(press: Press) {
  if not presses.allow(:unfreeze, press) { return }
  @current.unfreeze()
  presses.pause_for(:unfroze, press)
  focus.main_button()
}

pub fn redo(index: Int, press: Press) {
  if not presses.allow(:redo, press) { return }
  @current.begin_redo(index, @goal.run_up())
  presses.pause_for(:began_swing, press)
  focus.main_button()
}

pub fn put_back(press: Press) {
  if not presses.allow(:put_back, press) { return }
  @current.put_back()
  presses.pause_for(:put_back, press)
  focus.main_button()
}

// Starts a round with nothing frozen. Start over does this with the same goal.
pub fn start(choice: Subject, press: Press) {
  if presses.allow(starting_move(), press) { replace_round(choice, Round(choice.swings()), press) }
}

pub fn invent(press: Press) { start(:invention(Random.below(invention.seed_count)), press) }

// Opens a best try as a finished round.
pub fn touch_up(made: Creature, best: Attempt, press: Press) {
  if not presses.allow(starting_move(), press) { return }
  replace_round(:creature(made), Round.finished(made.swings(), best.frozen), press)

  // The main button would lead away to the next creature.
  focus.first_thing()
}

fn starting_move() -> Move {
  if panels.shown is none { :start_on_page } else { :start_in_dialog }
}

fn replace_round(choice: Subject, take fresh: Round, press: Press) {
  if choice != @goal { address.leave_link() }
  @goal = choice
  @current = fresh
  presses.pause_for(:began_swing, press)
  panels.close(press)
}
