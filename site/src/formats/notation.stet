// Chooses between the formats.
import json { Json }
import ../rules/loot { Loot }
import ../rules/tables { Tables }
import ./builder { Problem }
import ./json_format
import ./plain

pub table Notation | label: Str | extension: Str {
  text             | "Text"     | "txt"
  json             | "JSON"     | "json"
}

// The two versions as they were pasted.
pub data Sources is Json { live: Text, proposed: Text }

pub fn Sources.has(self, text: Str) -> Bool { text == @live or text == @proposed }

pub type Reading = valid(Loot) | invalid(Problem)

pub const byte_order_mark = "\u{feff}"

pub fn Notation.used_in(text: Str) -> Notation {
  if without_mark(text).trim().starts_with("\{") { :json } else { :text }
}

pub fn read(text: Str) -> Reading {
  match Notation.used_in(text) {
    :text => Reading.valid(plain.read(text)) catch problem { :invalid(problem) }
    :json => Reading.valid(json_format.read(without_mark(text))) catch problem { :invalid(problem) }
  }
}

pub fn Notation.write(self, all: Tables) -> Text {
  match self {
    :text => plain.write(all)
    :json => json_format.write(all)
  }
}

pub fn without_mark(text: Str) -> Str { text.strip_prefix(byte_order_mark) else text }
