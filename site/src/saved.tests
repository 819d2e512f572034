import random
import test_tabs { css, wait }
import ./helpers { choose, figures, freeze_after, open_game, path_of, shadow_of }
import ./rules/score { Score }
import ./rules/swing { Tick }

with test_tabs

// A crash undoes what the page has put in :local. The model has each creature's best score and its
// shadow. A tab that's on a release from before `album_backup` saves in :local alone.
test "in any mix of games, crashes and an older page's saves, each best is the best so far" {
  set_time_limit(120s)
  var rng = random.new(each(0..4))
  tab = open_game()
  creatures = [Creature.dragon, :snail]
  var bests: List<(Int, Text)?> = [none, none]
  var on_disk: Text? = none
  for _ in 0..12 {
    index = rng.below(2)
    (creature, swings) = (creatures[index], creatures[index].swings())
    var tried: (Int, Text)? = none
    match rng.below(4) {
      0 => {
        tab.store(:local, "album", on_disk, is_heard: false)
        tab.reload()
      }
      1 => {
        var album = json.decode<Album>(tab.stored(:local, "album") else "\{}")
        points = Score.of(10 + rng.below(30)) else panic("that's a score")
        frozen = swings.map(_ => Tick.of(rng.below(9000)) else panic("that's a tick"))
        album.record(creature.name, Attempt { points, frozen })
        on_disk = json.encode(album)
        tab.store(:local, "album", on_disk)
        tried = (points, shadow_of(swings, frozen))
      }
      else => {
        choose(tab, creature.title)
        for _ in swings { freeze_after(tab, 600ms * (1 + rng.below(5))) }

        points = figures(tab)[2].to_int() else panic("the score isn't a number")
        tried = (points, path_of(tab, ".frozen-shadow"))
      }
    }

    if tried is some(attempt) and attempt.0 > (bests[index]?.0 else -1) { bests[index] = attempt }
    wait(1s)
    tab.click("Creatures")
    for i, best in bests {
      tile = ".creature:nth-child({i + 1})"
      if best is some((points, shadow)) {
        expect tab.texts(css("{tile} small")) == ["Best {points}"]
        expect path_of(tab, "{tile} .best-shadow") == shadow
      } else {
        expect tab.texts(css("{tile} small")) == ["Not made yet"]
      }
    }

    tab.click("Close")
  }
}
