// The goals in brief, for a window that has no room for the panels on either side.
import icons { Icon }
import ../rules/goals { Goal, Score, targets }
import ../rules/stall { Stall }
import ./words { rupees }

table title(goal: Goal) -> Str {
  :takings     => "Takings"
  :round       => "Longest round"
  :more_plates => "More plates"
}

fn figure(score: Score, goal: Goal) -> Text {
  if goal == :takings { rupees(score.toward(goal)) } else { "{score.toward(goal)}" }
}

pub view GoalStrip(stall: Stall) {
  live score = Score.of(stall)

  <ul class="goal-strip" aria-label="Goals">
    for goal in Goal.all {
      is_met = @score.meets(goal, stall.evening)
      <li class.met={is_met}>
        <span class="star" role="img" aria-label={if is_met { "Met" } else { "Not met" }}>
          <Icon name={icons.star}/>
        </span>
        <small>{title(goal)}</small>
        <b>"{figure(@score, goal)} of {figure(targets(stall.evening), goal)}"</b>
      </li>
    }
  </ul>
}
