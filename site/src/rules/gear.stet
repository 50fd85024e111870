// What the shop sells, and what a stall has bought from it.

pub table Item | title: Str     | price: Int {
  ladle        | "Big ladle"    | 300
  radio        | "Radio"        | 150
  thick_shells | "Thick shells" | 100
}

// A single evening has none of it.
pub data Gear { has_ladle: Bool = false, has_radio: Bool = false, has_thick_shells: Bool = false }
