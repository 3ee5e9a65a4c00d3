import test_tabs { css }
import ./player { open_country_one }
import ./rules/country { generate }

with test_tabs

test "each village is drawn at its address, under its own name" {
  tab = open_country_one()
  villages = generate(1).villages
  expect tab.texts(css(".village")) == villages.map(village => village.name)
  for village in villages {
    transform = tab.attribute(css(".village", text: village.name), "transform")
    expect transform == paper.spot(village.address()).translation()
  }
}
