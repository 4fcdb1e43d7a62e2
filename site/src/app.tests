import test_tabs { css, open_tab, wait }

with test_tabs

test "the page opens on a warm sky over green water" {
  tab = open_tab("/")
  wait(100ms)
  box = tab.bounding_box(css(".cove"))
  sky = tab.color_at(css(".cove"), box.width * 0.55, box.height * 0.2)
  water = tab.color_at(css(".cove"), box.width * 0.7, box.height * 0.7)
  expect sky.r > sky.b and water.g > water.r + 40
}
