import test_tabs { BoundingBox, css, wait }
import ./player { open_country_one, step_at, tally }
import ./rules/country { generate }

with test_tabs

test "each village is drawn at its address, under its own name" {
  tab = open_country_one()
  villages = generate(1).villages
  expect tab.texts(css(".village")) == villages.map(village => village.name)
  for village in villages {
    transform = tab.attribute(css(".village", text: village.name), "transform")
    expect transform == paper.spot(village.address()).translation()
  }
}

fn is_inside(inner: BoundingBox, outer: BoundingBox) -> Bool {
  inner.x >= outer.x
    and inner.x + inner.width <= outer.x + outer.width
    and inner.y >= outer.y
    and inner.y + inner.height <= outer.y + outer.height
}

test "on a phone, the map follows the courier, and can be shown whole without taking a stride" {
  set_time_limit(120s)
  (width, height) = each((360, 640), (780, 360))
  tab = open_country_one()
  tab.set_reduced_motion(true)
  tab.resize(width, height)
  step_at(tab, 290)
  step_at(tab, 290)

  screen = BoundingBox { x: 0.0, y: 0.0, width: F64(width), height: F64(height) }
  stage = tab.bounding_box(css(".stage"))
  expect is_inside(tab.bounding_box(css(".orbit")), stage)
  expect is_inside(tab.bounding_box(css(".stride")), screen)
  expect not tab.overflows_horizontally(css("html"))

  expect not tab.bounding_boxes(css(".village")).all(village => is_inside(village, stage))
  wait(500ms)
  tab.click("Show the whole map")
  expect tab.bounding_boxes(css(".village")).all(village => is_inside(village, stage))
  expect tally(tab)[0] == "2"
}
