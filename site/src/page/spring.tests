import test_tabs { css, wait }
import ./steps { open_page }

test "spring brings a verdict, and then another winter" with test_tabs {
  set_time_limit(8m)
  tab = open_page()
  tab.click("Hurry")
  wait(117s)
  expect tab.texts(css("dialog h2")) == ["Warm, but black with mildew"]
  expect tab.texts(css("dialog dl > div")) == ["Mildew 22%", "Shivering 0 h", "Coal left 50 kg"]
  expect tab.has_text(css("dialog"), "The damp corner was in the washhouse")

  tab.click("Look round")
  expect tab.texts(css(".date")) == ["Spring, 09:00"]
  tab.click("Play")
  tab.click("Another winter")
  wait(250ms)
  expect tab.texts(css(".date")) == ["Day 1 of 10, 16:50"]
  expect not tab.is_visible("Another winter")
}
