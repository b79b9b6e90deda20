import test_tabs { open_tab, role, wait }

test "a real browser starts and stops every voice without complaint" with test_tabs {
  set_time_limit(120s)
  tab = open_tab("/")
  tab.click("30 days a minute")
  tab.click("Listen")
  wait(2s)
  tab.click("Pause")
  expect tab.browser_messages() == [] and tab.count(role(:alert)) == 0
}
