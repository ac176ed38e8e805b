// A season as the page shows it. Nothing is drawn here, which lets whole seasons pass quickly.
import test_tabs { BrowserTab, becomes_true, css, open_blank_tab, wait }

with test_tabs

fn open(address: Str) -> BrowserTab {
  tab = open_blank_tab()
  tab.add_gpu()
  tab.set_frame_rate(4)
  tab.set_gpu_drawing(false)
  tab.resize(756, 564, pixel_ratio: 0.25)
  tab.visit(address)
  expect becomes_true(2s, () => tab.count(css(".pod")) == 3)
  tab
}

// Even a frame that isn't drawn takes time for each of its pixels.
fn pass(tab: BrowserTab, time: Duration) {
  tab.resize(189, 141, pixel_ratio: 0.25)
  wait(time)
  tab.resize(756, 564, pixel_ratio: 0.25)
}

fn clock(tab: BrowserTab) -> Text { tab.texts(css(".clock")).join("") }

fn tally(tab: BrowserTab) -> Text { tab.texts(css(".tally strong")).join("") }

fn notices(tab: BrowserTab) -> Text { tab.texts(css(".toast")).join("\n") }

test "the clock keeps the world's time" {
  set_time_limit(10m)
  tab = open("/?seed=7")
  expect clock(tab) == "9:00" and tally(tab) == "0 of 46"
  expect tab.has_text(css(".tally"), "reached open water")
  expect tab.has_text(css("hgroup p"), "Get seven pods to open water before freeze-up.")
  pass(tab, 10s)
  expect clock(tab) == "8:50"
  tab.click("Pause")
  pass(tab, 10s)
  tab.click("Pause")
  tab.click("Guide")
  pass(tab, 10s)
  expect clock(tab) == "8:50"
  tab.click("Back to the ice")
  tab.click("Fast forward")
  pass(tab, 10s)
  expect clock(tab) == "8:10"
}

test "notices come at 5:30, 5:00 and 1:00" {
  set_time_limit(10m)
  tab = open("/?seed=7")
  tab.press("f")
  for (time, reading, notice) in [
    (52_500ms, "5:30", "The deep cold comes in 30 seconds."),
    (7500ms, "5:00", "The deep cold has begun."),
    (1m, "1:00", "Freeze-up comes in a minute."),
  ] {
    pass(tab, time - 250ms)
    expect not notices(tab).contains(notice)
    pass(tab, 250ms)
    expect clock(tab) == reading and notices(tab).contains(notice)
  }
}

test "the endless migration has no clock, and seed 7 gets 54 out in 20 minutes" {
  set_time_limit(10m)
  tab = open("/?seed=7&endless")
  expect tally(tab) == "0" and tab.has_text(css("hgroup p"), "Get the pods to open water.")
  tab.press("f")
  pass(tab, 5m)
  expect tally(tab) == "54" and tab.count(css(".clock")) == 0 and tab.count(css("dialog")) == 0
}

// ## The result

// With no presses, seed 7's season is at 0:01, and goes at ordinary speed.
fn near_freeze_up() -> BrowserTab {
  tab = open("/?seed=7")
  tab.press("f")
  pass(tab, 134_750ms)
  tab.press("f")
  expect clock(tab) == "0:01" and not has_result(tab)
  tab
}

fn has_result(tab: BrowserTab) -> Bool { tab.is_visible(css(".result")) }

fn wait_for_result(tab: BrowserTab) { expect becomes_true(1m, () => has_result(tab)) }

fn result_lines(tab: BrowserTab) -> List<Text> { tab.texts(css(".result :is(h2, p, li)")) }

const left_alone: List<Text> = [
  "15 of 46 whales reached open water",
  "Aurora pod, 7 whales: reached open water",
  "Lantern pod, 6 whales: wintering 90 m west of the sea",
  "Ivory pod, 8 whales: reached open water",
  "Hoarfrost pod, 7 whales: wintering 47 m west of the sea",
  "Solstice pod, 6 whales: wintering 210 m west of the sea",
  "Canary pod, 7 whales: never entered the sound",
  "Polaris pod, 5 whales: never entered the sound",
]

test "the result lists the pods, and a mouse, a finger or the keys close it and bring it back" {
  set_time_limit(20m)
  tab = near_freeze_up()
  wait_for_result(tab)
  expect result_lines(tab) == left_alone and clock(tab) == "0:00" and tally(tab) == "15 of 46"
  expect tab.texts(css(".pod .doing")) == List.filled(3, "Wintering at this hole.")

  tab.press("escape")
  pass(tab, 10s)
  expect not has_result(tab)
  tab.press("tab")
  expect tab.is_focused("Result")
  tab.press("enter")
  expect result_lines(tab) == left_alone
  tab.press("tab")
  expect tab.is_focused("Watch")
  tab.press("space")
  expect not has_result(tab)

  for is_finger in [false, true] {
    for label in ["Result", "Watch"] {
      wait(1s)
      if is_finger { tab.tap(label) } else { tab.click(label) }
      expect result_lines(tab) == if label == "Result" { left_alone } else { [] }
    }
  }
}
