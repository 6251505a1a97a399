import ./random_plans
import ./samples { plan_with }
import ./simulation

test "a wait is an upright line, and an empty night is left out" {
  plan = plan_with("""
    service D down railcar 08:00
    service U up railcar 08:00
    service N up railcar 32:00
    """)

  expect draw(plan, simulation.run(plan, plan.roster, 1), Scale { width: 28, minutes: 2 }).trim()
    == """
      TIME AND DISTANCE (alternating)
      The shared track is between the ┊ lines. > and < are departures, and +N is minutes late.
                   A1  A2   S1    S2  B2  B1
             Ash  ════╪═══╡─────┼────╞═══╪════  Bay
      08:00   D>  ⠙⠒⠒⠦⠤⢤⣀⣀⡀          ┊⣀⣀⡤⠤⠴⠒⠒⠋  <U
      08:02               ⠉⠉⠙⠒⠒⠤⠤⣄⣀⣀ ⢸⠁
      08:04               ┊       ⢀⣈⣉⠽⠓⠒⠲⠤⠤⣄⣀⡀
      08:06             ⢀⣀⣀⡤⠤⠴⠒⠒⠋⠉⠉  ┊       ⠈  D
      08:08  U+3  ⡤⠤⠒⠒⠊⠉⠉ ┊          ┊
        ⋮
      32:00               ┊          ⢀⣀⣀⡤⠤⠴⠒⠒⠋  <N
      32:02               ┊ ⣀⣀⣠⠤⠤⠒⠒⠋⠉⠉
      32:04       ⢀⣀⣠⠤⠤⠖⠒⠚⠉⠉⠁        ┊
      32:06    N  ⠁       ┊          ┊
      """
}

test "every service is labeled at both ends, at any scale" (seed: u32, scale: Scale) {
  plan = random_plans.draw(seed).plan
  text = draw(plan, simulation.run(plan, plan.roster, 2), scale)
  for service in plan.services { expect text.count(service.name) == 2 }
}
