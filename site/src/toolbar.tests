import test_tabs { css }
import ./helpers { open_tray }

with test_tabs

test "the picture and every tool fit on a phone that's held sideways" {
  set_time_limit(120s)
  tab = open_tray(size: (800, 380))
  boxes = tab.bounding_boxes(css("canvas, .tools button"))
  expect boxes.size == 9 and boxes.all(box => box.y + box.height <= 380.0)
}

test "all eight tools are easy to hit and to read, with no sideways scrolling" {
  set_time_limit(120s)
  (width, height) = each((360, 740), (520, 800), (720, 900), (1000, 560), (1400, 900))
  tab = open_tray(size: (width, height))
  boxes = tab.bounding_boxes(css(".tools button"))
  expect boxes.size == 8 and boxes.all(box => box.width >= 52.0 and box.height >= 44.0)
  expect boxes.all(box => box.x + box.width <= F64(width) and box.y + box.height <= F64(height))
  expect not tab.overflows_horizontally(css("html"))
  expect not tab.overflows_horizontally(css(".tools button", text: "Sponge"))
}
