import test_tabs { wait }
import ./views/visits { arrive }

with test_tabs

test "no clicks or keys at random make the page panic" {
  set_time_limit(5m)
  tab = arrive()
  wait(1s)
  tab.run_random_steps(60)
}
