// What can happen at one place in the circle. The round, the sounds and the speech bubbles are all
// worked out from these.
import ./plate { Verdict }
import ./shell { Fill }

// A shell goes `soggy` in a bowl, and `burst`s in the vendor's hand.
pub type Mishap = soggy | burst | snubbed | walked_off

pub type Happening =
  | arrived
  | served(Fill)
  | skipped
  | ate(Fill)
  | finished(verdict: Verdict, tip: Int)
  | mishap(Mishap)

pub fn Happening.is_departure(self) -> Bool {
  self is :finished(:leave(_), _) | :mishap(:walked_off)
}
