import test_tabs { BrowserTab, css, open_tab }

with test_tabs

test "holding P down pauses, and doesn't start again" {
  tab = open_tab("/")
  tab.key_down("p")
  tab.key_repeat("p")
  tab.key_up("p")
  expect tab.attribute("Pause", "aria-pressed") == "true"
}

fn buttons_pressed(tab: BrowserTab) -> List<Text?> {
  commands.map(
    command => tab.attribute(css("button[aria-label='{command.label}']"), "aria-pressed")
  )
}

test "every command's key does the same when it's held as when it's tapped" {
  set_time_limit(10m)
  (key, repeats) = (commands[each(0..commands.size)].keys, each(1, 2, 3))
  (tapped, held) = (open_tab("/"), open_tab("/"))
  tapped.press(key)
  held.key_down(key)
  for _ in 0..repeats { held.key_repeat(key) }
  held.key_up(key)
  expect buttons_pressed(held) == buttons_pressed(tapped) and held.screen() == tapped.screen()
}

test "under the dotted arc, the guide says which holes a pod will go to" {
  tab = open_tab("/")
  tab.click("Guide")
  expect tab.texts(css(".guide dt"))[0] == "Dotted arc"
  expect tab.texts(css(".guide dd"))[0]
    .ends_with("It goes only to the sea, or to a hole at least 6 m nearer the sea.")
}

test "the guide explains the season, and links each way of playing to the other" {
  tab = open_tab("/?seed=7")
  expect tab.has_text(css("hgroup p"), "before freeze-up")
  tab.click("Guide")
  for words in ["nine minutes to get seven pods out", "deep cold", "freeze-up"] {
    expect tab.has_text(css(".guide"), words)
  }

  expect tab.is_focused("Back to the ice")
  tab.click("the endless migration")
  expect tab.address() == "/?endless" and not tab.has_text(css("hgroup p"), "before freeze-up")
  tab.click("Guide")
  tab.click("a season")
  expect tab.address() == "/" and tab.has_text(css("hgroup p"), "before freeze-up")
  expect not tab.is_visible(css(".guide"))
  tab.back()
  expect tab.address() == "/?endless" and not tab.has_text(css("hgroup p"), "before freeze-up")
}

test "the guide says how to draw a hole" {
  tab = open_tab(each("/", "/?endless"))
  tab.click("Guide")
  expect tab.has_text(css(".guide"), "Press just beside a hole to draw it to your hand")
}

test "the guide says where a touch screen shows strength" {
  tab = open_tab(each("/", "/?endless"))
  tab.click("Guide")
  expect tab.has_text(
    css(".guide"),
    "a finger, it's also the bar at the left, just above the cards",
  )
}
