// What the child says, and what the player should do next.
import ../game
import ../rules/creature { Creature }
import ../rules/thing

table wish(creature: Creature) -> Str {
  :dragon     => "I want a dragon. An ENORMOUS one."
  :snail      => "Now a snail as big as a bus."
  :rabbit     => "A rabbit! And no using your hands."
  :roadrunner => "Do a roadrunner. Quick, before it goes."
  :anglerfish => "I want the fish with its own night light."
  :dinosaur   => "One dinosaur, and then I'll go to sleep."
}

table cheer(creature: Creature) -> Str {
  :dragon     => "It's REAL! Don't let it burn the curtains."
  :snail      => "It's going to slime the whole house!"
  :rabbit     => "We're going to need a much bigger carrot."
  :roadrunner => "You caught it! Nobody ever catches it!"
  :anglerfish => "It's horrible. I love it."
  :dinosaur   => "RAAAR! I'm not sleepy at all now."
}

fn request() -> Text {
  if game.has_bad_link { return "That link got tangled. Make me a dragon instead!" }
  match game.goal {
    :creature(wanted) => wish(wanted)
    :invention(_) => "Make me one that nobody has ever seen."
    :dare(dare) => "I dare you to make the {game.name_of(dare)}."
  }
}

fn reaction() -> Text {
  match game.goal {
    :creature(made) => verdict(made.name, cheer(made))
    :invention(_) => "I know what that is. It's the {game.invented?.monster_name() else "monster"}!"
    :dare(dare) => verdict(game.name_of(dare), "That's the very same {game.name_of(dare)}!")
  }
}

fn verdict(name: Str, praise: Str) -> Text {
  match game.stars {
    0 => "That's not a monster. That's laundry."
    1 => "I think the {name} has had an accident."
    2 => "It's my {name}! It's only a bit wonky."
    else => praise
  }
}

pub view Words() {
  live speech = if game.is_over { reaction() } else { request() }

  <div class="words" aria-live="polite">
    <p class="speech">"“{@speech}”"</p>
    <p class="advice">{advice()}</p>
  </div>
}

fn advice() -> Text {
  swinging =
    game.swinging else return "All that from {thing.inventory(game.swings.map(it => it.thing))}."
  next = game.swings[swinging]
  if not game.goal.has_outline() {
    "There's no outline. Freeze the {next.thing.label} wherever you like."
  } else if game.redone is not none {
    "Freeze the {next.thing.label} when its shadow fits the outline, or put it back."
  } else if game.frozen.is_empty() {
    "Tap or press Space when the {next.thing.label}'s shadow fits the outline."
  } else {
    "Now the {next.thing.label}, {game.frozen.size + 1} of {game.swings.size}. Shadow outside the line costs points."
  }
}
