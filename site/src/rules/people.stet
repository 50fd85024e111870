// Who comes to the stall, and how each of them eats.
import ./shell { Fill, Slowness }

pub const largest_plate = 8

pub type PlateSize = Int where 3 <= it <= largest_plate
pub type Appetite = Int where 1 <= it <= 4

// - `plate_size` is how many shells they have to a plate.
// - `appetite` is the most plates that they'll eat.
// - `patience` is how long they'll wait with an empty mouth.
// - `standard` is the mark that a plate needs for them to want another.
pub table Kind | plate_size: PlateSize | appetite: Appetite | slowness: Slowness | patience: Int
    | standard: Fill {
  child       | 3 | 2 | 150 | 5000 | 50
  student     | 5 | 3 | 85  | 4500 | 60
  commuter    | 4 | 2 | 75  | 3400 | 65
  auntie      | 4 | 2 | 180 | 6000 | 80
  grandfather | 3 | 2 | 270 | 8000 | 55
  wrestler    | 6 | 3 | 60  | 4600 | 75
}

// What someone remembers of their latest visit this week. In a single evening, all are strangers.
pub type Standing = stranger | regular | doubter

pub const doubter_margin = 10

// The mark that their plates need.
pub fn Kind.standard_as(self, standing: Standing) -> Fill {
  claim result == @standard + (if standing == :doubter { 10 } else { 0 })

  // Nobody is impossible to please.
  claim result <= 90

  if standing == :doubter { @standard + doubter_margin } else { @standard }
}

// The most plates that they'll eat.
pub fn Kind.appetite_as(self, standing: Standing) -> Appetite {
  claim result == @appetite + (if standing == :regular { 1 } else { 0 })

  if standing == :regular { @appetite + 1 } else { @appetite }
}

pub table Person | title: Str | kind: Kind {
  pinky          | "Pinky"    | :child
  chintu         | "Chintu"   | :child
  tara           | "Tara"     | :child
  golu           | "Golu"     | :child
  zoya           | "Zoya"     | :student
  kabir          | "Kabir"    | :student
  ananya         | "Ananya"   | :student
  rohan          | "Rohan"    | :student
  imran          | "Imran"    | :commuter
  priya          | "Priya"    | :commuter
  joseph         | "Joseph"   | :commuter
  kavya          | "Kavya"    | :commuter
  meena          | "Meena"    | :auntie
  farida         | "Farida"   | :auntie
  lata           | "Lata"     | :auntie
  usha           | "Usha"     | :auntie
  dadaji         | "Dadaji"   | :grandfather
  nanaji         | "Nanaji"   | :grandfather
  gurdeep        | "Gurdeep"  | :grandfather
  yusuf          | "Yusuf"    | :grandfather
  geeta          | "Geeta"    | :wrestler
  bheem          | "Bheem"    | :wrestler
  sultan         | "Sultan"   | :wrestler
  dara           | "Dara"     | :wrestler
}
