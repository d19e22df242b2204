// Reward tables as a team writes them. Nothing here says that they make sense: faults.stet does.

pub const max_weight = 4_000_000_000

// Each roll multiplies the length of a chest's exact chances, so there has to be a limit. It's on
// the chest's rolls and always counts together.
pub const max_rolls = 20

// An entry with a weight of zero is switched off.
pub type Weight = u32 where it <= max_weight
pub type Rolls = Int where 1 <= it <= max_rolls

// An entry either gives an item, or rolls once on another table.
pub type Target = item(Text) | table(Text)

// A table that has `rolls` is a chest, which players open for that many independent rolls.
// Besides those, they get each target in `always` so many times.
pub data Table {
  rolls: Rolls? = none,
  always: Map<Target, Rolls> = Map(),
  entries: Map<Target, Weight> = Map(),
}

pub type Tables = Map<Text, Table>

// One kind of roll in a chest: that of an always line, or else the chest's own.
pub data Roll { chest: Text, always: Target? = none }

// What the roll is made on.
pub fn Roll.source(self) -> Target { @always else :table(@chest) }

pub fn Target.name(self) -> Text {
  match self {
    :item(name) | :table(name) => name
  }
}

pub fn Target.label(self) -> Text {
  match self {
    :item(name) => name
    :table(name) => "@{name}"
  }
}

pub fn Table.total_weight(self) -> Int { @entries.values().sum(weight => Int(weight)) }

pub fn Table.total_rolls(self) -> Int {
  (@rolls else 0) + @always.values().sum(count => Int(count))
}

pub fn Table.weight_of(self, target: Target) -> Weight { @entries.get(target) else 0 }

// The names of the tables that this one rolls on, including by entries that are switched off.
pub fn Table.inner_tables(self) -> List<Text> {
  claim every name: Text { result.has(name) == @entries.has(:table(name)) }

  @entries.filter_map((target, _) => if target is :table(name) { some(name) } else { none })
}

// The same, along with those that its always lines roll on.
pub fn Table.needed_tables(self) -> List<Text> {
  claim every name: Text { result.has(name) == @needs(name) }

  @inner_tables()
    + @always.filter_map((target, _) => if target is :table(name) { some(name) } else { none })
}

// Claims read the tables through the functions below, which the code doesn't share.

// The limit as README.md gives it. If claims used max_rolls, a slip in that would change them too.
pub const promised_max_rolls = 20

pub spec fn Table.needs(self, name: Text) -> Bool {
  @entries.has(:table(name)) or @always.has(:table(name))
}

pub spec fn entry_in(tables: Tables, name: Str, target: Target) -> Weight? {
  if tables.get(name) is some(table) { table.entries.get(target) } else { none }
}

pub spec fn weight_in(tables: Tables, name: Str, target: Target) -> Int {
  entry_in(tables, name, target) else 0
}

pub spec fn total_in(tables: Tables, name: Str) -> Int {
  if tables.get(name) is some(table) {
    table.entries.values().sum(weight => Int(weight))
  } else {
    0
  }
}

pub spec fn rolls_in(tables: Tables, name: Str) -> Int {
  if tables.get(name) is some(table) { table.rolls else 0 } else { 0 }
}

pub spec fn always_in(tables: Tables, name: Str, target: Target) -> Int {
  if tables.get(name) is some(table) { table.always.get(target) else 0 } else { 0 }
}

pub spec fn count_in(tables: Tables, roll: Roll) -> Int {
  target = roll.always else return rolls_in(tables, roll.chest)
  always_in(tables, roll.chest, target)
}

pub spec fn kinds_in(tables: Tables, chest: Text) -> [Roll] {
  table = tables.get(chest) else return [Roll { chest }]
  [Roll { chest }] + table.always.keys().map(target => Roll { chest, always: target })
}

// A chest's rolls plus its always counts.
pub spec fn total_rolls_in(tables: Tables, name: Str) -> Int {
  table = tables.get(name) else return 0
  rolls_in(tables, name) + table.always.values().sum(count => Int(count))
}

// The things about a table that can differ between two versions.
pub type Aspect = presence | rolls | always(Target) | entry(Target)

// The line that says how many of these rolls there are.
pub fn Roll.aspect(self) -> Aspect {
  if @always is some(target) { :always(target) } else { :rolls }
}

// This is none if there's no such table or line, or for the rolls of a table that isn't a chest.
pub spec fn setting_in(tables: Tables, name: Text, aspect: Aspect) -> Int? {
  if tables.get(name) is some(table) { table.setting(aspect) } else { none }
}

pub spec fn Table.setting(self, aspect: Aspect) -> Int? {
  match aspect {
    :presence => 1
    :rolls => Int(try @rolls)
    :always(target) => Int(try @always.get(target))
    :entry(target) => Int(try @entries.get(target))
  }
}

// The settings leave nothing out but the order.
pub proof fn settings_are_everything(a: Tables, b: Tables) {
  require every name: Text {
    every aspect: Aspect { setting_in(a, name, aspect) == setting_in(b, name, aspect) }
  }

  claim a == b

  prove every name: Text { a.get(name) == b.get(name) } by {
    prove setting_in(a, name, :presence) == setting_in(b, name, :presence)
    prove setting_in(a, name, :rolls) == setting_in(b, name, :rolls)
    prove every target: Target { always_in(a, name, target) == always_in(b, name, target) } by {
      prove setting_in(a, name, :always(target)) == setting_in(b, name, :always(target))
    }

    prove every target: Target { entry_in(a, name, target) == entry_in(b, name, target) } by {
      prove setting_in(a, name, :entry(target)) == setting_in(b, name, :entry(target))
    }
  }
}
