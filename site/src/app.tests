import test_tabs { css, open_tab, wait }

with test_tabs

test "the dish is drawn with green paste in its lower part" {
  tab = open_tab("/")
  wait(100ms)
  box = tab.bounding_box(css("canvas"))
  expect tab.color_at(css("canvas"), box.width / 2.0, box.height * 0.75).g > 150
  expect tab.color_at(css("canvas"), box.width / 2.0, box.height * 0.5).g < 110
}
