import json
import ./dare { monster_of }
import ./name { odd_names }

fn book_of_three() -> Scrapbook {
  Scrapbook { monsters: [13, 12, 11].map(seed => monster_of(seed)) }
}

fn names_in(book: Scrapbook) -> List<Text> { book.monsters.map(it => it.monster_name()) }

test "a renamed monster keeps its place, and its name if it's made again" {
  var book = book_of_three()
  book.rename(monster_of(12, called: "Bob"))
  book.keep(monster_of(12))
  expect names_in(book) == ["Fluffbeast", "Bob", "Ladleopotamus"]
  expect book.find(monster_of(12)) == monster_of(12, called: "Bob")
  book.rename(monster_of(12))
  expect book == book_of_three()
}

test "a monster is removed under any name, and naming it doesn't bring it back" {
  var book = book_of_three()
  for seed in [13, 11] { book.rename(monster_of(seed, called: "Bob")) }

  book.remove(monster_of(13, called: each("", "Bob")))
  book.rename(monster_of(13, called: "Al"))
  expect names_in(book) == ["Wobblesnatch", "Bob"]
}

test "a name reads back from a save as it was" (drawn: Text) {
  for text in odd_names + [drawn] {
    var book = book_of_three()
    book.rename(monster_of(12, called: text))
    expect json.decode<Scrapbook>(json.encode(book)) == book
  }
}
