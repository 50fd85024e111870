// A face, which shows at a glance whether its owner is ready for a shell.
import ../rules/customer { Customer }
import ./looks { Look }

pub type Expression = ready | chewing | cross | glad

pub fn expression_of(customer: Customer, now: Int) -> Expression {
  if customer.is_chewing(now) { return :chewing }
  if customer.is_about_to_leave(now) { :cross } else { :ready }
}

pub view Face(expression: Expression, look: Look, is_old: Bool) {
  <g class="face face-{expression.name}" class.old={is_old} class.bearded={look.detail == :beard}>
    if look.detail == :beard {
      <path class="whiskers" d="M-40 6 Q-42 50 0 52 Q42 50 40 6 Q32 26 18 15 H-18 Q-32 26 -40 6 Z"/>
      <ellipse cy="25" rx="14" ry="11" fill={look.skin.color}/>
    }
    <Features expression={expression} skin={look.skin.color}/>
    match look.detail {
      :glasses => <path class="glasses" d="M-4 0 a11 11 0 1 0 0 .1 H4 a11 11 0 1 0 0 -.1"/>
      :mustache => <path
        class="whiskers"
        d="M0 12 Q12 8 24 16 Q12 23 0 17 Q-12 23 -24 16 Q-12 8 0 12 Z"
      />
      :bindi => <circle class="bindi" cy="-14" r="3.5"/>
      :plain | :beard => {}
    }
  </g>
}

view Features(expression: Expression, skin: Literal) {
  match expression {
    :ready => {
      <path class="eyes" d="M-15 -1 v3 M15 -1 v3"/>
      <ellipse class="mouth" cy="25" rx="8" ry="8.5"/>
      <ellipse class="tongue" cy="29.5" rx="5" ry="3.5"/>
    }
    :chewing => {
      <g class="cheeks">
        <path class="puff" fill={skin} d="M-12 19 a17 17 0 1 0 0 .1 M12 19 a17 17 0 1 1 0 .1"/>
        <path class="blush" d="M-20 19 a9 7 0 1 0 0 .1 M20 19 a9 7 0 1 1 0 .1"/>
      </g>
      <path class="line" d="M-21 2 q6 -8 12 0 M9 2 q6 -8 12 0 M-5 25 q5 3 10 0"/>
    }
    :cross => {
      <path class="eyes" d="M-15 1 v2 M15 1 v2"/>
      <path class="line" d="M-24 -12 l15 6 M24 -12 l-15 6 M-9 29 q9 -9 18 0"/>
    }
    :glad => {
      <path class="line" d="M-21 2 q6 -8 12 0 M9 2 q6 -8 12 0"/>
      <path class="mouth" d="M-13 19 H13 A13 14 0 0 1 -13 19 Z"/>
    }
  }
}
