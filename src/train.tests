import ./samples { plan_with }

// Runs a train toward its red signal, which stays red for this long after it has to brake.
fn Train.wait(edit self, cause: Cause, seconds: Int) {
  while not @needs_next_section() { @step() }
  for _ in 0..seconds {
    @refuse(cause)
    @step()
  }
}

// It covers 20 s of ground while it brakes, and loses the same in getting back to speed.
test "each restart is charged to what caused that stop" {
  booked = plan_with("service D down railcar 08:00").services[0]
  var train = Train(0, booked.journey, booked.departure, Ledger(), 2_000_000)
  train.wait(:opposing(1), 100)
  train.admitted = booked.departure + 200
  train.authorize(4_900_000)
  train.wait(:following(2), 60)
  train.authorize(none)
  while not train.has_arrived() { train.step() }

  charges = train.into_run(booked).ledger.charges
  expect charges.map(charge => charge.cause) == [:opposing(1), :following(2)]
  expect charges.map(charge => charge.seconds) == [100, 60]
}
