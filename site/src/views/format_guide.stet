import extra/code_view

pub const text_example = """
  chest Golden Chest  # Players open a chest.
    rolls 3           # It's rolled once unless it says so.
    always 1 @Armory  # So many more rolls on a table,
    always 2 Key      # or so many of an item.
    9 Gold Pouch      # A whole weight, and an item.
    1 @Armory         # One roll on another table.

  table Armory
    1 Frost Axe
  """

pub const json_example = """
  \{"tables": [
    \{"name": "Golden Chest", "rolls": 3,
      "always": [\{"table": "Armory", "count": 1},
                 \{"item": "Key", "count": 2}],
      "entries": [\{"item": "Gold Pouch", "weight": 9},
                  \{"table": "Armory", "weight": 1}]},
    \{"name": "Armory", "entries": [
      \{"item": "Frost Axe", "weight": 1}]}
  ]}
  """

pub view FormatGuide() {
  <section class="panel">
    <h3>"How to write them"</h3>
    <div class="pair">
      <code_view.Code text={text_example} title="Text" line_numbers={false}/>
      <code_view.Code
        text={json_example}
        title="JSON, where a chest is a table that has rolls"
        language="json"
        line_numbers={false}
      />
    </div>
  </section>
}
