// Each way that the page words a goal.
import ../rules/evening { Evening }
import ../rules/goals { Goal, Score, targets }
import ./words { rupees }

// For the panel beside the stall, and the summary.
pub fn in_full(goal: Goal, evening: Evening) -> Text {
  match goal {
    :takings => "Take {target(goal, evening)}"
    :round => "Reach a round of {target(goal, evening)}"
    :more_plates => "Hear “One more plate!” {target(goal, evening)} times"
  }
}

// For the menu and the shop, where all three share a line.
pub fn in_brief(goal: Goal, evening: Evening) -> Text {
  match goal {
    :takings => "Take {target(goal, evening)}"
    :round => "Round of {target(goal, evening)}"
    :more_plates => "{target(goal, evening)} more plates"
  }
}

// For the strip above the stall, where it heads the progress.
pub table title(goal: Goal) -> Str {
  :takings     => "Takings"
  :round       => "Longest round"
  :more_plates => "More plates"
}

pub fn progress(goal: Goal, evening: Evening, score: Score) -> Text {
  "{figure(goal, score)} of {target(goal, evening)}"
}

fn target(goal: Goal, evening: Evening) -> Text { figure(goal, targets(evening)) }

fn figure(goal: Goal, score: Score) -> Text {
  if goal == :takings { rupees(score.toward(goal)) } else { "{score.toward(goal)}" }
}
