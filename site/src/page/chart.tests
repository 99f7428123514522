import test_tabs { BrowserTab, css, wait }
import ../house/plan { Room }
import ./steps { canvas, hurry_to, open_page, open_page_and, open_washhouse_grate }

with test_tabs

fn open_chart(tab: BrowserTab, room: Str) {
  tab.click(css(".room", text: room))
  wait(250ms)
}

// The figures that a line goes through. Dew's plot is the first, and Mildew's is the second.
fn line_of(tab: BrowserTab, plot: Int, winter: Str) -> List<Int> {
  points = tab.attribute(css(".plot:nth-of-type({plot}) .{winter}"), "points") else panic("no line")
  points.split(' ').list().map(point => -(point.cut(',').1?.to_int() else panic("not a point")))
}

test "a chart has both winters from 14:00 on day 1, keeps up with the clock, and can be closed" {
  set_time_limit(8m)
  tab = open_page_and(open_washhouse_grate)
  open_chart(tab, "Welts' room")
  expect tab.texts(css(".chart h2, .legend")) == ["Welts' room", "This winter", "Left alone"]
  expect tab.texts(css(".axis small")) == ["14:00 on day 1", "17:00 on day 1"]
  expect tab.texts(css(".changes li"))
    == ["The grate between the washhouse and the Welts' room was opened."]

  wait(1250ms)
  hurry_to(tab, "Day 2 of 10, 00:00")
  expect tab.texts(css(".axis small")) == ["14:00 on day 1", "00:00 on day 2"]
  expect tab.texts(css(".reading"))[0] == "Dew 140 ml, against 78 ml if left alone"
  (ours, theirs) = (line_of(tab, 1, "ours"), line_of(tab, 1, "theirs"))
  expect ours.size == 11 and ours[..3] == theirs[..3] and (ours[10], theirs[10]) == (140, 78)

  for room in Room.all {
    open_chart(tab, room.title)
    expect tab.texts(css(".chart h2")) == [room.title]
    expect tab.count(css(".mark")) == if room is :washhouse | :welts { 1 } else { 0 }
  }

  tab.click("Close the chart")
  wait(250ms)
  expect tab.count(css(".chart")) == 0 and tab.is_focused(css(".room", text: "Stairs"))
}

test "left alone, each chart's two lines lie together, with no marks" {
  set_time_limit(8m)
  tab = open_page()
  hurry_to(tab, "Spring, 09:00")
  tab.click("Look round")
  for room in Room.all {
    open_chart(tab, room.title)
    expect tab.count(css(".mark")) == 0
    for plot in [1, 2] {
      ours = line_of(tab, plot, "ours")
      expect ours.size == 236 and ours.sum() > 0 and ours == line_of(tab, plot, "theirs")
    }
  }
}

test "a chart comes into view, and covers neither the house nor the table" {
  set_time_limit(4m)
  tab = open_page()
  for (width, height) in [(390, 800), (700, 500), (1024, 640), (1025, 640), (1280, 800)] {
    tab.resize(width, height)
    open_chart(tab, "Attic")
    box = tab.bounding_box(css(".chart"))
    expect box.y >= 0.0 and box.y + box.height <= F64(height) + 1.0
    expect not box.overlaps(tab.bounding_box(canvas))
    expect not box.overlaps(tab.bounding_box(css(".rooms")))
    expect not tab.overflows_horizontally(css("html"))
    tab.press("escape")
    wait(250ms)
    expect tab.count(css(".chart")) == 0
  }
}
