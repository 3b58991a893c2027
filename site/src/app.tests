import test_tabs { css, open_tab, wait }

test "the picture fills the window, whatever its size" with test_tabs {
  tab = open_tab("/")
  (width, height) = each((1280, 800), (390, 700))
  tab.resize(width, height)
  wait(100ms)
  box = tab.bounding_box(css("canvas"))
  expect box.width == F64(width)
  expect tab.color_at(css("canvas"), box.width - 2.0, box.height - 2.0).a == 255
}
