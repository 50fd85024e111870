// What the shop sells, and what a stall has bought from it.
import json { Json }

pub table Item | title: Str     | price: Int {
  ladle        | "Big ladle"    | 300
  radio        | "Radio"        | 150
  thick_shells | "Thick shells" | 100
}

// A single evening has none of it.
pub data Gear { has_ladle: Bool = false, has_radio: Bool = false, has_thick_shells: Bool = false }
pub Gear is Json

pub fn Gear.has(self, item: Item) -> Bool {
  match item {
    :ladle => @has_ladle
    :radio => @has_radio
    :thick_shells => @has_thick_shells
  }
}

pub fn Gear.add(edit self, item: Item) {
  claim @has_ladle == (old @has_ladle or item == :ladle)
  claim @has_radio == (old @has_radio or item == :radio)
  claim @has_thick_shells == (old @has_thick_shells or item == :thick_shells)

  match item {
    :ladle => @has_ladle = true
    :radio => @has_radio = true
    :thick_shells => @has_thick_shells = true
  }
}
