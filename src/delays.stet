// Why a train is late.

// Where a case holds a number, it's the other service.
pub type Cause =
  | late_start
  | inbound(Size)     // The train hadn't come in and turned around.
  | following(Size)   // The train ahead had the next section.
  | opposing(Size)    // It had the shared track, or the next turn.
  | changeover(Size)  // The shared track was being reversed after it.
  | no_room(Size)     // It had the last berth beyond the far end.
  | speed_limits
  | schedule  // The booked time differs from the normal one. Slack counts as negative.

pub fn Cause.culprit(self) -> Size? {
  match self {
    :inbound(other) | :following(other) | :opposing(other) | :changeover(other) | :no_room(other) =>
      other
    :late_start | :speed_limits | :schedule => none
  }
}

pub data Charge { cause: Cause, seconds: Int }

// One service's delay, with the causes in the order that they first arose.
pub type Ledger { pub readonly charges: List<Charge> = [] }

pub fn Ledger.new() -> Ledger { Ledger {} }

pub fn Ledger.charge(edit self, cause: Cause, seconds: Int) {
  // No second is lost or counted twice.
  claim @charges.sum(each => each.seconds) == (old @charges).sum(each => each.seconds) + seconds

  if seconds == 0 { return }
  index = @charges.find_last_where(each => each.cause == cause)
    else return @charges.push(Charge { cause, seconds })

  @charges[index].seconds += seconds
  if @charges[index].seconds == 0 { _ = @charges.remove(index) }
}

pub fn Ledger.total(self) -> Int { @charges.sum(charge => charge.seconds) }

// The time that was lost to each other service.
pub fn Ledger.by_culprit(self) -> Map<Size, Int> {
  claim result.values().sum() == lost_to_others(@charges)

  var totals = Map<Size, Int>()
  for charge in @charges {
    if charge.cause.culprit() is some(other) { totals.get_or_insert(other, 0) += charge.seconds }
  }

  totals
}

// The time that was lost to all other services.
pub fn Ledger.knock_on(self) -> Int {
  claim result == lost_to_others(@charges)

  @by_culprit().values().sum()
}

// Every second counts, unless the train would have lost it with the line to itself.
pub spec fn lost_to_others(charges: [Charge]) -> Int {
  charges.sum(each => if each.cause is :late_start | :speed_limits | :schedule {
    0
  } else {
    each.seconds
  })
}

test "charges are added up by cause and by culprit" {
  var ledger = Ledger()
  ledger.charge(:opposing(7), 30)
  ledger.charge(:late_start, 0)
  ledger.charge(:changeover(7), 5)
  ledger.charge(:opposing(7), 10)
  ledger.charge(:schedule, -60)
  expect ledger.charges.map(charge => charge.seconds) == [40, 5, -60]
  expect ledger.by_culprit().get(7) == 45
  expect (ledger.total(), ledger.knock_on()) == (-15, 45)
}
