// What someone pays as they leave. All money is in whole rupees.
import ./customer { Customer }
import ./people { Person }
import ./plate { Farewell }

pub const shell_price = 5

// Only `Bill.of` can make one, so every bill comes from what a customer really ate.
pub type Bill {
  pub readonly person: Person,
  pub readonly farewell: Farewell,
  pub readonly eaten: Int,
  pub readonly wasted: Int,
  pub readonly amount: Int,
  pub readonly tip: Int,
}
  claim @amount == 5 * @eaten

pub fn Bill.of(customer: Customer, farewell: Farewell) -> Bill {
  claim result.person == customer.person and result.eaten == customer.eaten
  claim result.tip == customer.tip and result.farewell == farewell

  // A shell that collapsed, or that they left in their bowl, is never charged for.
  claim result.amount == 5 * (customer.served - customer.wasted - customer.bowl.size)

  Bill {
    person: customer.person,
    farewell,
    eaten: customer.eaten,
    wasted: customer.served - customer.eaten,
    amount: shell_price * customer.eaten,
    tip: customer.tip,
  }
}
