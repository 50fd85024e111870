// The screen before each evening of a week.
import ../game
import ../rules/gear { Item }
import ../rules/people { Standing, doubter_margin }
import ../rules/plate { regular_tip }
import ../rules/week { Day, Week, star_money }
import ../scene/badge { BadgeIcon }
import ../this_week
import ./lobby { Actions, Lobby }
import ./targets { Targets }
import ./words { benefit_text, rupees }

pub view Shop(week: Week) {
  live day = week.day()

  <Lobby class="shop">
    <div class="tonight">
      <hgroup>
        <p>"Week {week.number} · evening {Int(@day) + 1} of {Day.all.size}"</p>
        <h1 tabindex="-1" autofocus>{@day.title}</h1>
      </hgroup>
      <dl class="money">
        <div><dt>"Cash box"</dt><dd class="box">{rupees(week.box)}</dd></div>
        <div><dt>"Rent tonight"</dt><dd>{rupees(@day.rent)}</dd></div>
      </dl>
    </div>
    <p class="second-try">
      if week.has_used_second_try {
        "This week's second try has been used."
      } else {
        "This week's second try is still there."
      }
    </p>
    <Targets
      evening={@day.like}
      title={@day.title}
      note="Each star puts {rupees(star_money)} in the box."
    />
    <dl class="people">
      <People
        week={week}
        standing={:regular}
        title="Regulars"
        note="one more plate, {rupees(regular_tip)} more a tip"
      />
      <People
        week={week}
        standing={:doubter}
        title="Doubters"
        note="need a mark {doubter_margin} higher"
      />
    </dl>
    <ul class="wares" aria-label="The shop">
      for item in Item.all { <Ware item={item} week={week}/> }
    </ul>
    <Actions on.open={game.start_evening_of(week)}>
      <button on.click={game.show_menu()}>"Menu"</button>
    </Actions>
  </Lobby>
}

view People(week: Week, standing: Standing, title: Str, note: Str) {
  live names = week.people_who_are(standing).map(person => person.title)

  <dt><BadgeIcon standing={standing}/>"{title} " <small>{note}</small></dt>
  <dd>
    if @names.is_empty() { "Nobody" } else { "{@names.sorted().join(", ")}" }
  </dd>
}

view Ware(item: Item, week: Week) {
  live is_bought = week.gear.has(item)

  <li class.bought={@is_bought}>
    <strong>{item.title}</strong>
    <small>{benefit_text(item)}</small>

    // A button that was really disabled would drop the focus as soon as it had been pressed.
    <button
      aria-label={
        if @is_bought { "{item.title}, bought" } else { "Buy {item.title}, {rupees(item.price)}" }
      }
      aria-disabled={not week.can_buy(item)}
      on.click={this_week.buy(week, item)}
    >
      if @is_bought { "Bought" } else { "Buy {rupees(item.price)}" }
    </button>
  </li>
}
