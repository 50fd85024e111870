// How the round grew and broke through the evening.
import ../rules/evening { clock_text }
import ../rules/review { round_history }
import ../rules/stall { Stall }

const width = 600
const height = 100

fn outline(stall: Stall) -> Text {
  var path = "M0 {height}"
  for change in round_history(stall.diary) {
    path.add(
      " H{change.at * width / stall.now} V{height - change.length * height / stall.round.longest}"
    )
  }

  "{path} H{width} V{height}"
}

pub view RoundChart(stall: Stall) {
  <figure class="round-chart">
    <svg
      viewBox="0 0 {width} {height}"
      preserveAspectRatio="none"
      role="img"
      aria-label="The round through the evening, which reached {stall.round.longest}"
    >
      <path d={outline(stall)}/>
    </svg>
    <figcaption>
      <span>{clock_text(0)}</span>
      <span>"Your round, which reached {stall.round.longest}"</span>
      <span>{clock_text(stall.now)}</span>
    </figcaption>
  </figure>
}
