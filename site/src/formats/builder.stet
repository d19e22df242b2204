// Collects the tables that a format reads, and words what's wrong with them.
import unicode
import ../rules/faults { Fault }
import ../rules/loot { Loot }
import ../rules/tables { Aspect, Rolls, Table, Tables, Target, Weight, max_rolls, max_weight }

// Lines count from 1.
pub data Problem { message: Text, line: Int? = none }

pub fn Problem.text(self) -> Text {
  if @line is some(line) { "Line {line}: {@message}" } else { @message }
}

// The line that gave each part of each table, counting from 0. A table's heading gives its
// presence.
pub type Places = Map<(Text, Aspect), Size>

pub type Builder {
  // The line that's being read, if the format knows it.
  pub line: Int? = none,
  tables: Tables = Map(),
  has_read_rolls: Bool = false,
  pub readonly places: Places = Map(),
}

pub fn Builder.new() -> Builder { Builder {} }

pub fn Builder.problem(self, message: Str) -> Problem { Problem { message, line: @line } }

pub fn Builder.begin_table(edit self, name: Str, is_chest: Bool) fails Problem {
  @check_name(name)
  if @tables.has(name) { fail @problem("There's already a table called {name}.") }
  @has_read_rolls = false
  @tables[name] = Table { rolls: if is_chest { 1 } else { none } }
  @note_place(name, :presence)
}

// `count` is none if what was written isn't a whole number.
pub fn Builder.set_rolls(edit self, count: Int?) fails Problem {
  name = @current_table()
  if @tables[name].rolls is none {
    fail @problem("Only a chest has rolls, and {name} is a table.")
  }

  if @has_read_rolls { fail @problem("{name} gives its rolls twice.") }
  @has_read_rolls = true
  @tables[name].rolls =
    Rolls.of(count else 0) else fail @problem("{name} needs from 1 to {max_rolls} rolls.")
  @note_place(name, :rolls)
}

// `amount` is none if what was written isn't a whole number.
pub fn Builder.add_entry(edit self, target: Target, amount: Int?) fails Problem {
  name = @current_table()
  @check_name(target.name())
  weight = Weight.of(amount else -1) else fail @problem(weight_rule(target))
  if @tables[name].entries.has(target) {
    fail @problem(
      "{name} lists {target.label()} twice. Give it one entry, with the weights added up."
    )
  }

  @tables[name].entries[target] = weight
  @note_place(name, :entry(target))
}

// `amount` is none if what was written isn't a whole number.
pub fn Builder.add_always(edit self, target: Target, amount: Int?) fails Problem {
  name = @current_table()
  count = Rolls.of(amount else 0) else fail @problem(count_rule())
  @check_name(target.name())
  if @tables[name].always.has(target) {
    fail @problem(
      "{name} has two always lines for {target.label()}. Give it one, with the counts added up."
    )
  }

  @tables[name].always[target] = count
  @note_place(name, :always(target))
}

pub fn weight_rule(target: Target) -> Text {
  "The weight of {target.name()} has to be a whole number from 0 to {max_weight.with_commas()}."
}

pub fn count_rule() -> Text {
  "An always line needs a whole count of at least 1, and a chest's rolls and counts come to {max_rolls} at most."
}

pub fn Builder.finish(self) -> Loot fails Problem {
  Loot(@tables) catch fault {
    fail Problem { message: fault.text(), line: @line_of(fault) }
  }
}

fn Builder.note_place(edit self, table: Str, aspect: Aspect) {
  if @line is some(line) { @places[(table, aspect)] = Size(line - 1) }
}

fn Builder.current_table(self) -> Text fails Problem {
  if @tables.is_empty() {
    fail @problem("Begin with a line such as “chest Wooden Chest”.")
  }

  @tables.key_at(@tables.size - 1)
}

fn Builder.check_name(self, name: Str) fails Problem {
  if name.is_empty() { fail @problem("A name is missing.") }
  if flaw_in(name) is some(flaw) { fail @problem("The name “{name}” {flaw}") }
}

// Every name has to read back the same from every format. A slip with a space or a # mustn't make
// another name either, since that would get past a lock.
pub fn flaw_in(name: Str) -> Text? {
  for char in name.chars {
    if is_odd_space(char) {
      return "has a space that isn't the plain one (U+{Int(char).hex(4).upper_ascii()})."
    }
  }

  if unicode.trim(name) != name or name.bytes.any(byte => byte < ' ') {
    return "has a tab, a line break or a space at one end."
  }

  if name.starts_with("@") { return "can't begin with @." }
  for word in name.split(' ') {
    rest = word.strip_prefix("#") else continue
    if unicode.split_prefix_where(rest, unicode.is_digit).0.is_empty() {
      return "has a word that begins with # and no digit. A comment needs a space after its #."
    }
  }

  if name.contains("  ") { "has two spaces in a row." } else { none }
}

// Unicode doesn't count the spaces that have no width as white space.
fn is_odd_space(char: Char) -> Bool {
  (char > ' ' and char.is_space()) or char is '\u{180e}' | '\u{200b}' | '\u{2060}' | '\u{feff}'
}

fn Builder.line_of(self, fault: Fault) -> Int? {
  place = match fault {
    :no_chest => return none
    :no_weight(table) | :too_deep(table) => @places.get((table, :presence))
    :missing_table(table, missing) => @place_of_link(table, missing)
    :cycle(path) => @place_of_link(path[path.size - 2], path[0])
    :stray_always(table, target) => @places.get((table, :always(target)))
    :too_many_rolls(table, _) => @last_place_of_count(table)
  }

  place.map(at => Int(at) + 1)
}

fn Builder.place_of_link(self, outer: Str, inner: Str) -> Size? {
  @places.get((outer, :entry(:table(inner)))) else try @places.get((outer, :always(:table(inner))))
}

fn Builder.last_place_of_count(self, chest: Str) -> Size? {
  aspects = [Aspect.rolls] + @tables[chest].always.keys().map(target => Aspect.always(target))
  aspects.filter_map(aspect => @places.get((chest, aspect))).max()
}
