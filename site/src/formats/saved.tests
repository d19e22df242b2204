import ../rules/helpers { Move, Stroke, play, sketch }
import ./notation { Notation }

// Undo and reload make all the decisions at once, and then the locks, whatever order they came in.
test "any review comes back from storage as it was" (
  a: List<Stroke>,
  b: List<Stroke>,
  moves: List<Move>,
  written_as: Notation,
) {
  sources = Sources {
    live: written_as.write(sketch(a)),
    proposed: written_as.write(sketch(b, is_reversed: true)),
  }

  var current = begin(sources) else panic("sketches are valid")
  _ = play(edit current, moves)
  restored = json.decode<Saved>(json.encode(Saved(sources, current))).restore()
    else panic("it wasn't restored")
  expect (restored.verdicts, restored.locks) == (current.verdicts, current.locks)
  expect written_as.write(restored.merged.tables) == written_as.write(current.merged.tables)
}

// A lock at zero outlasts its item, so its name needn't be in the tables.
test "a review is only read if its locks' names would be let in" {
  (item, is_read) = each(("Dragon Egg", true), ("Dragon  Egg", false))
  sources = Sources { live: "chest Box\n1 Coin", proposed: "chest Box\n2 Coin" }
  var current = begin(sources) else panic("these are valid")
  current.lock("Box", item)
  expect (from_text(json.encode(Saved(sources, current))) is not none) == is_read
}

test "a review that was saved before averages could be locked still opens" {
  text =
    `{"sources":{"live":"chest Box\nrolls 2\n1 Egg\n1 Coin","proposed":"chest Box\n1 Egg\n3 Coin"},`
      + `"verdicts":["rejected","accepted"],"locks":[{"chest":"Box","item":"Egg","chance":"7/16"}]}`
  restored = from_text(text)?.restore() else panic("it wasn't restored")
  expect restored.verdicts == [:rejected, :accepted] and restored.is_locked("Box", "Egg", :chance)
}

test "a review that was saved with stray line breaks opens as it was read, with no hidden line" {
  text = `{"sources":{"live":"chest Box\r\r\n9 Coin\f\r\n1 Egg\r",`
    + `"proposed":"chest Box\n9 Coin\n1 Egg\n1 Hat # new\r90 Sword"},`
    + `"verdicts":["accepted"],"locks":[{"chest":"Box","item":"Egg","chance":"1/11"}]}`
  found = from_text(text) else panic("it wasn't restored")
  expect found.sources.live == "chest Box \r\n9 Coin \r\n1 Egg "
  expect found.sources.proposed == "chest Box\n9 Coin\n1 Egg\n1 Hat # new 90 Sword"
  expect found.verdicts == [:accepted] and found.locks.size == 1
}
