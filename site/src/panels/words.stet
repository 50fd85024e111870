// Wording that several panels share.
import ../rules/evening { Evening }
import ../rules/goals { Goal, targets }
import ../rules/plate { Farewell }

pub fn rupees(amount: Int) -> Text { "₹{amount.with_commas()}" }

pub fn goal_text(goal: Goal, evening: Evening) -> Text {
  target = targets(evening).toward(goal)
  match goal {
    :takings => "Take {rupees(target)}"
    :round => "Reach a round of {target}"
    :seconds => "Hear “One more plate!” {target} times"
  }
}

pub table farewell_text(farewell: Farewell) -> Str {
  :full         => "Happily full"
  :closing_time => "Stayed to the end"
  :unimpressed  => "Unimpressed"
  :fed_up       => "Walked off"
}
