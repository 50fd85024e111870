// What's due to happen to one customer at one instant. Only claims use this, and it's written apart
// from `Customer.advance` so that one slip can't change both.
import ./customer { Customer, Service }
import ./happening { Happening }
import ./plate { Farewell, Verdict }
import ./shell { Shell, swallow_time }

spec fn crisp_shells(customer: Customer, service: Service) -> [Shell] {
  customer.bowl.filter(shell => shell.is_crisp(service.now))
}

spec fn collapsed_count(customer: Customer, service: Service) -> Int {
  customer.bowl.size - crisp_shells(customer, service).size
}

// The one thing that they do, apart from losing shells.
spec type Deed = nothing | bite(Shell) | finish | walk_off

spec fn deed_due(customer: Customer, service: Service) -> Deed {
  if service.now < customer.free_at { return :nothing }
  if crisp_shells(customer, service).first() is some(shell) { return :bite(shell) }
  if customer.plate.eaten == customer.person.kind.plate_size { return :finish }
  if service.now >= customer.gives_up_at and not service.is_pouring { :walk_off } else { :nothing }
}

spec fn verdict_due(customer: Customer, service: Service) -> Verdict {
  customer.plate.verdict(customer.person.kind, customer.standing, customer.plates, service.is_open)
}

spec fn tip_due(customer: Customer, service: Service) -> Int {
  if deed_due(customer, service) is not :finish { return 0 }
  multiplied = customer.plate.tip(customer.person.kind, customer.standing) * service.tip_rate
  if multiplied > 0 and customer.standing == :regular { multiplied + 5 } else { multiplied }
}

pub spec fn farewell_due(customer: Customer, service: Service) -> Farewell? {
  match (deed_due(customer, service), verdict_due(customer, service)) {
    (:walk_off, _) => :fed_up
    (:finish, :leave(farewell)) => farewell
    else => none
  }
}

pub spec fn happenings_due(customer: Customer, service: Service) -> [Happening] {
  losses = List.filled(collapsed_count(customer, service), Happening.mishap(:soggy))
  match deed_due(customer, service) {
    :nothing => losses
    :bite(shell) => losses + [:ate(shell.fill)]
    :finish => losses + [:finished(verdict_due(customer, service), tip_due(customer, service))]
    :walk_off => losses + [:mishap(:walked_off)]
  }
}

// `after` is `before`, once all that was due has happened.
pub spec fn is_up_to_date(before: Customer, after: Customer, service: Service) -> Bool {
  kind = before.person.kind
  crisp = crisp_shells(before, service)
  lost = collapsed_count(before, service)
  deed = deed_due(before, service)
  reorders = deed is :finish and verdict_due(before, service) == :another

  has_eaten_rightly = if deed is :bite(shell) {
    after.bowl == crisp[1..]
      and after.eaten == before.eaten + 1
      and after.plate.total_fill == before.plate.total_fill + shell.fill
      and after.bit_at == service.now
      and after.free_at == service.now + swallow_time(shell.fill, kind.slowness)
      and after.gives_up_at
        == after.free_at + kind.patience + (if before.hears_radio { 1500 } else { 0 })
  } else {
    after.bowl == crisp
      and after.eaten == before.eaten
      and after.plate.total_fill == (if reorders { 0 } else { before.plate.total_fill })
      and after.bit_at == before.bit_at
      and after.free_at == before.free_at
      and after.gives_up_at == before.gives_up_at + (if reorders { 5000 } else { 0 })
  }

  has_eaten_rightly
    and after.person == before.person
    and after.standing == before.standing
    and after.hears_radio == before.hears_radio
    and after.wasted == before.wasted + lost
    and after.plate.mishaps == (if reorders { 0 } else { before.plate.mishaps + lost })
    and after.plates == before.plates + (if reorders { 1 } else { 0 })
    and after.tip == before.tip + tip_due(before, service)
}

// The same for a place, which is left empty by someone who was due to go.
pub spec fn is_attended(before: Customer?, after: Customer?, service: Service) -> Bool {
  was = before else return after is none
  if farewell_due(was, service) is not none { return after is none }
  after is some(customer) and is_up_to_date(was, customer, service)
}
