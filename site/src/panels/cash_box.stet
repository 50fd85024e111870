// What an evening did to its week's cash box, for the summary.
import ../rules/saved_week { Reckoning }
import ../rules/week { star_money }
import ./words { rupees }

pub view CashBox(sum: Reckoning) {
  <div class="cash-box">
    <Sum sum={sum}/>
    match sum.outcome {
      :goes_on => {}
      :finished => <p class="finished">"You finished the week with {rupees(sum.after)}."</p>
      :lost(missing) => <p>
        "The week is lost, {rupees(missing)} short of the {rupees(sum.day.rent)} rent."
      </p>
    }
  </div>
}

// This takes the box's place, after an evening that did nothing to it.
pub view Uncounted() {
  <div class="cash-box">
    <p>
      "This evening didn't count, because the saved week is no longer waiting for it. "
      "Another tab may have played it, or started a new week."
    </p>
  </div>
}

view Sum(sum: Reckoning) {
  live stars = Int(sum.earnings.stars)

  <dl aria-label="The cash box">
    <div><dt>"In the box before"</dt><dd>{rupees(sum.before)}</dd></div>
    <div><dt>"Takings"</dt><dd>"+{rupees(sum.earnings.takings)}"</dd></div>
    <div>
      <dt>"{@stars.with_noun("star", "stars")} at {rupees(star_money)}"</dt>
      <dd>"+{rupees(@stars * star_money)}"</dd>
    </div>
    <div>
      <dt>"Rent"</dt>
      <dd>
        if sum.outcome is :lost(_) { "Not paid" } else { "−{rupees(sum.day.rent)}" }
      </dd>
    </div>
    <div class="total"><dt>"In the box now"</dt><dd>{rupees(sum.after)}</dd></div>
  </dl>
}
