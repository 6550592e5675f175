// Tests of the page as a whole.
import test_tabs { css, open_tab, wait }
import ./page_steps { open_with, season }

with test_tabs

test "no screen is wider than a phone" {
  tab = open_tab("/")
  tab.resize(360, 740)
  wait(1s)
  tab.click("Start with the top five")
  tab.click(css(".fact:first-child .support button"))
  for screen in ["Match desk", "Cue sheet", "Results", "On air"] {
    tab.click(css("nav a", text: screen))
    expect not tab.overflows_horizontally(css("html"))
  }
}

test "nothing that's clicked or typed makes the page panic" {
  set_time_limit(120s)
  tab = open_with(season)
  tab.run_random_steps(120)
}
