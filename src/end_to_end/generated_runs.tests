// Generated runs, in which anything may go wrong, against the model of a whole run.
import sim
import server/scenarios { run_command }
import ../games
import ../run_model { Plan }
import ./machine { expect_modeled_outcome, on_machine }

fn expect_modeled_run(plan: Plan) {
  sim.set_max_delay(0ms)
  on_machine(plan.file(), () => expect_modeled_outcome(plan, run_command("g.txt")))
}

test "a run that's stopped, times out or goes down ends as in the model" (seed: u64)
    with scenarios {
  expect_modeled_run(games.either(seed, 40).troubled_plan(seed +% 1, spread: 200))
}

test "a run in which answers, deadlines and the stop tie ends as in the model" (seed: u64)
    with scenarios {
  expect_modeled_run(games.either(seed, 8).troubled_plan(seed +% 1, spread: 3))
}

test "a run ends as in the model in any order of the tasks" with scenarios {
  seed = u64(each(0..6))
  plan = games.wide(seed, 8).troubled_plan(seed, spread: 3)
  simulate(only: [], () => expect_modeled_run(plan))
}
