import icons { Icon }
import ../rules/score { Tally, star_scores }

pub view Scoreboard(tally: Tally) {
  <div class="scoreboard" role="status">
    <dl>
      <dt>"Filled"</dt>
      <dd class="earned">"+{tally.earned()}"</dd>
      <dt class="spill">"Spilled"</dt>
      <dd class="lost spill">"−{tally.lost()}"</dd>
    </dl>
    <div class="total">
      <p><strong class="score">{tally.score()}</strong>" / 100"</p>
      <Stars points={tally.score()}/>
    </div>
  </div>
}

pub view Stars(points: Int) {
  live won = score.stars(points)

  <span class="stars" role="img" aria-label="{@won} of {star_scores.size} stars">
    for star in 0..star_scores.size {
      <span class.won={star < @won}><Icon name={icons.star}/></span>
    }
  </span>
}
