// Wording that several panels share.
import ../rules/customer { radio_patience }
import ../rules/gear { Gear, Item }
import ../rules/plate { Farewell }
import ../rules/shell { pour_time, thick_crispness }

pub fn rupees(amount: Int) -> Text { "₹{amount.with_commas()}" }

pub fn seconds(time: Int) -> Text { "{(F64(time) / 1000.0).to_fixed(1)} s" }

pub table farewell_text(farewell: Farewell) -> Str {
  :full         => "Happily full"
  :closing_time => "Stayed to the end"
  :unimpressed  => "Unimpressed"
  :fed_up       => "Walked off"
}

pub table benefit_text(item: Item) -> Text {
  :ladle        => "A shell fills in {seconds(pour_time(Gear { has_ladle: true }))}"
  :radio        => "Everyone waits {seconds(radio_patience)} longer"
  :thick_shells => "Shells stay crisp {seconds(thick_crispness)} longer"
}
