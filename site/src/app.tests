import test_tabs
import ./page_helpers { start_game }

with test_tabs

test "random clicks and reloads never break the page" {
  set_time_limit(120s)
  start_game().run_random_steps(40)
}
