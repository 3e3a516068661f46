// The price on a screen is for what has been typed there, or else there's none.
import test_tabs { BrowserTab, css }
import server/scenarios
import ./amendments { floor_with }
import ./main { play }
import ./models { add_model }
import ./sheets { february }

with scenarios

const bad_count = "Enter a whole number from 0 to 9,999."
const bad_units = "Enter a whole number from 1 to 9,999."

fn paste_over(tab: BrowserTab, field: Str, text: Str) {
  tab.press_in(field, "ctrl+a")
  if text.is_empty() { tab.press("backspace") } else { tab.paste(field, text) }
}

test "a sheet has no total while a count can't be read" with test_tabs {
  play(() => {
    floor = floor_with([])
    _ = add_model(floor.sue, "K2")
    tab = floor.ann.open_tab("/sheet")
    tab.resize(each(1_280, 360), 800)
    tab.type("K2", "1")
    for count in ["12台", "12.0", "10000", "-3"] {
      tab.type("K1", count)
      expect tab.is_visible(bad_count) and not tab.has_text(css("main"), "¥")
    }

    for (count, pay) in [("12", "¥380.00"), ("１２", "¥380.00"), ("", "¥30.00")] {
      tab.type("K1", count)
      expect tab.texts(css(".total b")) == [pay] and not tab.is_visible(bad_count)
    }
  })
}

test "an order has no quote while its units can't be read" with test_tabs {
  play(() => {
    tab = floor_with([(february(25), 14)]).sue.open_tab("/orders")
    expect tab.is_visible("ann · ¥2,080.00")
    if each(true, false) { paste_over(tab, "Units", "250台") } else { tab.type("Units", "1 000") }
    expect tab.is_visible(bad_units) and not tab.has_text(css("main"), "¥")
    tab.press("enter")
    expect tab.is_visible(bad_units) and not tab.has_text(css("main"), "¥")

    for (units, cost) in [("250", "¥5,080.00"), ("1,000", "¥20,080.00"), ("２５０", "¥5,080.00")] {
      tab.type("Units", units)
      expect tab.is_visible("ann · {cost}") and not tab.is_visible(bad_units)
    }
  })
}
