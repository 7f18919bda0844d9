// Checks that what she enters can be read back, and that the controls fit, however wide the window.
import test_tabs { BoundingBox, BrowserTab, css, open_blank_tab }
import ./helpers { enter, open_with_stock }

with test_tabs

const money_fields: List<Text> = ["Budget", "Panel price", "Battery price", "Other costs"]

// A touch screen has larger text in its fields.
fn open_prices(has_touch: Bool) -> BrowserTab {
  tab = open_blank_tab()
  if has_touch { tab.add_touch_screen() }
  tab.visit("/")
  tab.click("I have a budget")
  tab.click("Equipment")
  tab
}

fn is_inside(inner: BoundingBox, outer: BoundingBox) -> Bool {
  outer.x <= inner.x and inner.x + inner.width <= outer.x + outer.width
}

fn spilling(tab: BrowserTab, parts: Str, holder: Str) -> List<BoundingBox> {
  outer = tab.bounding_box(css(holder))
  tab.bounding_boxes(css("{holder} :is({parts})")).filter(box => not is_inside(box, outer))
}

test "the amounts can be read whole, and both goals are inside their panel" {
  set_time_limit(3m)
  width = each(320, 360, 375, 1000, 1360)
  tab = open_prices(width < 1000)
  tab.resize(width, 800)
  for is_largest in [false, true] {
    if is_largest {
      for label in money_fields { enter(tab, label, "99,999,999") }
    }

    expect money_fields.filter(label => tab.overflows_horizontally(label)) == []
    expect tab.count(css(".unit", text: "MWK")) == 4
    expect tab.bounding_boxes(css(".input")).all(field => field.height < 50.0)
    expect spilling(tab, ".segmented button, .unit", ".planner") == []
    expect not tab.overflows_horizontally(css("html"))
  }
}

// The map's squares are left out, since they scroll within their panel.
const controls = "button, select, input:not([name=combination]), .unit"

test "at any width, no field cuts its entry short and no control sticks out" {
  set_time_limit(3m)
  (tab, part) = (open_prices(each(true, false)), each("Equipment", "Weather", "Loads"))
  tab.click("Add a quote")
  for label in money_fields { enter(tab, label, "99,999,999") }
  for label in ["Panel size", "Battery size"] { enter(tab, label, "5,000") }
  enter(tab, "Currency", each("MWK", "Kwacha"))
  tab.click(part)
  if part == "Loads" { tab.click("Edit Laptops") }

  phones = List.filled_by(16, step => 320 + step * 10)
  for width in phones + [576, 768, 991, 992, 1360, 2560] {
    tab.resize(width, 800)
    expect not tab.overflows_horizontally(css("html, .planner, .input, .input input"))
    expect not tab.overflows_horizontally(css(".segmented, [role=tablist], .planner button"))
    for panel in [
      ".planner", ".quotes", ".outlook", ".panel:has(.bars)", ".comparison", ".day-table",
    ] {
      expect spilling(tab, controls, panel) == []
    }
  }
}

test "a system with three badges fits a small phone" {
  tab = open_with_stock(3, "1")
  tab.click("I have a budget")
  enter(tab, "Panel size", "10")
  tab.resize(320, 640)
  expect tab.texts(css(".shopping .badge"))
    == ["Dips below the reserve", "Over budget", "Not in stock"]
  for part in ["html", ".outlook", ".comparison", ".shopping"] {
    expect not tab.overflows_horizontally(css(part))
  }
}
