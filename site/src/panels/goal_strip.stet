// The goals in brief, for a window that has no room for the panels on either side.
import icons { Icon }
import ../rules/goals { Goal, Score }
import ../rules/stall { Stall }
import ./goal_words

pub view GoalStrip(stall: Stall) {
  live score = Score.of(stall)

  <ul class="goal-strip" aria-label="Goals">
    for goal in Goal.all {
      is_met = @score.meets(goal, stall.evening)
      <li class.met={is_met}>
        <span class="star" role="img" aria-label={if is_met { "Met" } else { "Not met" }}>
          <Icon name={icons.star}/>
        </span>
        <small>{goal_words.title(goal)}</small>
        <b>{goal_words.progress(goal, stall.evening, @score)}</b>
      </li>
    }
  </ul>
}
