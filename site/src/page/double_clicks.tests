// A button that moves the page leaves something else under the pointer, for the second click.
import test_tabs { BrowserTab, css, wait }
import ../house/plan { Room }
import ./steps { Device, open_page, press_twice }

with test_tabs

// All that the page says, with the pointer out of the way.
fn settled(tab: BrowserTab) -> Text {
  tab.hover(css("h1"))
  wait(1s)
  tab.screen()
}

test "at any size, two clicks on a room's name, or on Close the chart, do just what one does" {
  set_time_limit(8m)
  (width, height, pointer) = each(
    (1920, 950, Device.mouse),
    (1280, 800, :mouse),
    (1024, 640, :mouse),
    (844, 390, :finger),
    (390, 800, :finger),
  )

  tab = open_page()
  tab.click("Pause")
  tab.resize(width, height)
  closed = settled(tab)
  for room in [Room.attic, :welts, :stairs] {
    name = css(".room", text: room.title)
    tab.click(name)
    opened = settled(tab)
    press_twice(tab, pointer, "Close the chart")
    expect tab.is_focused(name) and settled(tab) == closed
    press_twice(tab, pointer, name)
    expect tab.is_focused(css(".plots")) and settled(tab) == opened
    tab.press("escape")
    expect settled(tab) == closed
  }
}

test "a double click that the browser counts as one opens the chart that was clicked" {
  tab = open_page()
  tab.resize(1920, 950)
  tab.double_click(css(".room", text: "Welts' room"))
  expect settled(tab).contains("Compared with") and tab.texts(css(".chart h2")) == ["Welts' room"]
}

test "a quick click elsewhere, a quick key or a slow second click all count" {
  tab = open_page()
  tab.click("Pause")
  tab.click(css(".room", text: "Welts' room"))
  wait(250ms)
  tab.click("An hour earlier")
  expect tab.texts(css(".hour")) == ["16:00 on day 1"]

  tab.press("escape")
  wait(250ms)
  press_twice(tab, :mouse, css(".room", text: "Welts' room"))
  tab.press_in("Close the chart", "enter")
  wait(1s)
  expect tab.count(css(".chart")) == 0

  tab.click(css(".room", text: "Welts' room"))
  wait(750ms)
  tab.pointer_down()
  tab.pointer_up()
  expect settled(tab).contains("At 14:00 on day 1, against")
}
