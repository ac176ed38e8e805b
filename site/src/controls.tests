import test_tabs { open_tab }

with test_tabs

test "holding P down pauses, and doesn't start again" {
  tab = open_tab("/")
  tab.key_down("p")
  tab.key_repeat("p")
  tab.key_up("p")
  expect tab.attribute("Pause", "aria-pressed") == "true"
}
