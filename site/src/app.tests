import test_tabs { open_tab }

with test_tabs

test "nothing that someone might press at random breaks the page" {
  set_time_limit(120s)
  tab = open_tab("/")
  tab.set_frame_rate(4)
  tab.click(each("1", "6", "7", "8", "10"))
  tab.run_random_steps(40)
}
