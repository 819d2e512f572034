// What the child says, and what the player should do next.
import ../address
import ../game
import ../names
import ../rules/creature { Creature }
import ../rules/thing

// No made-up name is longer. It's in bytes, since most wide characters take several.
const usual_name_size = 15

table wish(creature: Creature) -> Str {
  :dragon     => "I want a dragon. An ENORMOUS one."
  :snail      => "Now a snail as big as a bus."
  :rabbit     => "A rabbit! And no using your hands."
  :roadrunner => "Do a roadrunner. Quick, before it goes."
  :anglerfish => "I want the fish with its own night light."
  :dinosaur   => "One dinosaur, and then I'll go to sleep."
}

table cheer(creature: Creature) -> Str {
  :dragon     => "It's REAL! Don't let it burn the curtains."
  :snail      => "It's going to slime the whole house!"
  :rabbit     => "We're going to need a much bigger carrot."
  :roadrunner => "You caught it! Nobody ever catches it!"
  :anglerfish => "It's horrible. I love it."
  :dinosaur   => "RAAAR! I'm not sleepy at all now."
}

// In these lines, a _ stands for the name of what's being made.
fn request() -> Str {
  if address.has_bad_link { return "That link got tangled. Make me a dragon instead!" }
  match game.goal {
    :creature(wanted) => wish(wanted)
    :invention(_) => "Make me one that nobody has ever seen."
    :dare(_) => "I dare you to make the _."
  }
}

fn reaction() -> Str {
  match game.goal {
    :creature(made) => verdict(cheer(made))
    :invention(_) => "I know what that is. It's the _!"
    :dare(_) => verdict("That's the very same _!")
  }
}

fn verdict(praise: Str) -> Str {
  match game.stars {
    0 => "That's not a monster. That's laundry."
    1 => "I think the _ has had an accident."
    2 => "It's my _! It's only a bit wonky."
    else => praise
  }
}

pub view Words() {
  live speech: Text = if game.is_over { reaction() } else { request() }
  live goal_name = names.of_goal(game.goal, game.invented)

  (start, end) = @speech.cut('_')

  <div class="words" aria-live="polite">
    <p
      class="speech"
      class.long={end is not none and @goal_name.size > usual_name_size}
      aria-atomic="true"
    >
      "“{start}"

      // A name may run from right to left, and mustn't mix with the words around it.
      if end is some(rest) { <bdi>{@goal_name}</bdi>{rest} }
      "”"
    </p>
    <p class="advice">{advice()}</p>
  </div>
}

fn advice() -> Text {
  index =
    game.swinging else return "All that from {thing.inventory(game.swings.map(it => it.thing))}."
  next = game.swings[index]
  if not game.goal.has_outline() {
    "There's no outline. Freeze the {next.thing.label} wherever you like."
  } else if game.redone is not none {
    "Freeze the {next.thing.label} when its shadow fits the outline, or put it back."
  } else if game.frozen.is_empty() {
    "Tap or press Space when the {next.thing.label}'s shadow fits the outline."
  } else {
    "Now the {next.thing.label}, {game.frozen.size + 1} of {game.swings.size}. Shadow outside the line costs points."
  }
}
