// What each person looks like. Their kind decides their build and their outfit.
import ../rules/people { Person }

pub table Skin | color: Literal {
  wheat        | "#e8b584"
  honey        | "#d09862"
  clay         | "#b47a4a"
  cocoa        | "#925c36"
}

pub type Hair = short | tuft | quiff | bob | pigtails | braid | bun | scarf | cap | turban | bald
pub type Detail = plain | glasses | mustache | beard | bindi

pub data Look { skin: Skin, hair: Hair, detail: Detail, cloth: Literal }

pub table look_of(person: Person) -> Look {
  :pinky   => Look { skin: :honey, hair: :pigtails, detail: :plain, cloth: "#ff7fb0" }
  :chintu  => Look { skin: :clay, hair: :tuft, detail: :plain, cloth: "#4fc3f7" }
  :tara    => Look { skin: :cocoa, hair: :pigtails, detail: :plain, cloth: "#ffd54a" }
  :golu    => Look { skin: :wheat, hair: :tuft, detail: :glasses, cloth: "#ff8a50" }
  :zoya    => Look { skin: :wheat, hair: :bob, detail: :glasses, cloth: "#26bfa5" }
  :kabir   => Look { skin: :clay, hair: :quiff, detail: :plain, cloth: "#ef5350" }
  :ananya  => Look { skin: :cocoa, hair: :braid, detail: :plain, cloth: "#b388ff" }
  :rohan   => Look { skin: :honey, hair: :quiff, detail: :glasses, cloth: "#8bc34a" }
  :imran   => Look { skin: :honey, hair: :short, detail: :beard, cloth: "#bcd9f5" }
  :priya   => Look { skin: :clay, hair: :bob, detail: :plain, cloth: "#f3eee4" }
  :joseph  => Look { skin: :cocoa, hair: :short, detail: :mustache, cloth: "#d9d2f2" }
  :kavya   => Look { skin: :honey, hair: :braid, detail: :glasses, cloth: "#cfe8e4" }
  :meena   => Look { skin: :clay, hair: :bun, detail: :bindi, cloth: "#e0338a" }
  :farida  => Look { skin: :wheat, hair: :scarf, detail: :plain, cloth: "#1aa58f" }
  :lata    => Look { skin: :honey, hair: :bun, detail: :glasses, cloth: "#f2711c" }
  :usha    => Look { skin: :cocoa, hair: :bun, detail: :bindi, cloth: "#4a7df0" }
  :dadaji  => Look { skin: :clay, hair: :cap, detail: :mustache, cloth: "#b5763a" }
  :nanaji  => Look { skin: :honey, hair: :bald, detail: :glasses, cloth: "#6f8fb0" }
  :gurdeep => Look { skin: :honey, hair: :turban, detail: :beard, cloth: "#f08a24" }
  :yusuf   => Look { skin: :cocoa, hair: :bald, detail: :beard, cloth: "#5c9468" }
  :geeta   => Look { skin: :clay, hair: :braid, detail: :plain, cloth: "#3d7bf0" }
  :bheem   => Look { skin: :honey, hair: :short, detail: :mustache, cloth: "#e53935" }
  :sultan  => Look { skin: :wheat, hair: :quiff, detail: :beard, cloth: "#2e9e5b" }
  :dara    => Look { skin: :cocoa, hair: :tuft, detail: :mustache, cloth: "#f5a623" }
}
