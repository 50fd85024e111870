// The screen before each evening of a week.
import ../commands
import ../game
import ../rules/week { Day, Week, star_money }
import ../sound
import ./targets { Targets }
import ./words { rupees }

fn open_stall(week: Week) {
  sound.wake()
  game.start_evening_of(week)
}

pub view Shop(week: Week) {
  live day = week.day()

  <section class="shop">
    <div class="tonight">
      <hgroup>
        <p>"Week {week.number} · evening {Int(@day) + 1} of {Day.all.size}"</p>
        <h1 tabindex="-1" autofocus>{@day.title}</h1>
      </hgroup>
      <dl class="money">
        <div><dt>"Cash box"</dt><dd class="box">{rupees(week.box)}</dd></div>
        <div><dt>"Rent tonight"</dt><dd>{rupees(@day.rent)}</dd></div>
      </dl>
    </div>
    <Targets
      evening={@day.like}
      title={@day.title}
      note="Each star puts {rupees(star_money)} in the box."
    />
    <div class="actions">
      <button class="primary" on.click={open_stall(week)}>"Open the stall"</button>
      <button on.click={commands.run(:help)}>"How to play"</button>
      <button on.click={game.show_menu()}>"Menu"</button>
    </div>
  </section>
}
