// Amounts and reasons show whole, in a window of any width.
import calls { Seen }
import test_tabs { BrowserTab, css }
import server/scenarios { TestClient }
import ../share/ladder { ladder_of, round_ladder }
import ./account { joined }
import ./helpers/actions {
  accept_all, accepting, add_model, amend, amending, build, closing, sheet_on,
}
import ./helpers/dates { february, in_2027 }
import ./helpers/floor { Floor, floor_with_a_slip, open_floor }
import ./main { play }
import ./people { invited }
import ./review

with scenarios

// The tallest line of text is less than this, and two of the smallest are more.
const two_lines = 35.0

// The innermost elements that show this text.
fn holders_of(text: Str) -> Text { css(":not(:has(*))", showing: text) }

// Nothing that holds the text is too narrow for it, so it isn't cut off, or out of view to one
// side. A data table's rows and the chart's dates jut into the margins by design, so those are
// judged by the box that scrolls, the cells and the caption.
fn expect_in_view(tab: BrowserTab, text: Str) {
  holders = "html, [data-kind], :is(main, dialog) :not(:has(.data-table), table, figure)"
  expect not tab.overflows_horizontally(css(holders, showing: text))
}

test "Review, earnings and a payslip show a negative amendment whole" with test_tabs {
  play(() => {
    Floor { ann, ann_id, sue, tom, k1, .. } = floor_with_a_slip()
    amend(sue, ann_id, february(10), k1, 12)
    build(joined("bo"), february(10), k1, 14)
    review = sue.open_tab("/review")
    for width in [360, 390] {
      review.resize(width, 800)
      expect_in_view(review, "−¥1,800.00")
      expect review.bounding_boxes(holders_of("−¥1,800.00")).map(it => it.height < two_lines)
        == [true, true]

      review.click("Accept this day: Wed · Feb 10, 2027")
      expect_in_view(review, "You wrote this amendment, so it needs another supervisor.")
      review.click("Cancel")
    }

    tom.send(accepting(tom, "ann", february(10)))
    for tab in [
      ann.open_tab("/earnings?month=2027-02"),
      sue.open_tab("/payroll/{ann_id}?month=2027-02"),
    ] {
      for width in [360, 780, 820, 900, 1_280] {
        tab.resize(width, 900)
        for text in ["−¥2,200.00", "Amendment"] {
          expect_in_view(tab, text)
          expect tab.bounding_box(holders_of(text)).height < two_lines
        }
      }
    }
  })
}

test "a late amendment's marks show whole on earnings and on the payslip, at any width"
    with test_tabs {
  play(() => {
    Floor { ann, ann_id, sue, k1, .. } = floor_with_a_slip()
    sue.send(closing(sue, in_2027(2)))
    amend(ann, ann_id, february(10), k1, 12)
    accept_all(sue)
    for tab in [ann.open_tab("/earnings"), sue.open_tab("/payroll/{ann_id}")] {
      for width in [1_920, 1_280, 1_024, 800, 660, 390, 320] {
        tab.resize(width, 900)
        expect tab.texts(css("td:has(.row-link) .badge")) == ["Amendment", "Late"]
        expect not tab.overflows_horizontally(css("html, td:has(.row-link), td .badge"))
        cell = tab.bounding_box(css("td:has(.row-link)"))
        for mark in tab.bounding_boxes(css("td:has(.row-link) .badge")) {
          expect cell.x <= mark.x and mark.x + mark.width <= cell.x + cell.width
          expect cell.y <= mark.y and mark.y + mark.height <= cell.y + cell.height
        }
      }
    }
  })
}

// The label is drawn by a style, in the room before the amount.
test "an amount on a phone's payroll leaves room for its label" with test_tabs {
  play(() => {
    tab = open_floor(round_ladder(), [(february(10), 14)]).sue.open_tab("/payroll?month=2027-02")
    tab.resize(360, 800)
    row = tab.bounding_box(css("tbody tr"))
    expect tab.bounding_boxes(css("td .amount")).all(it => it.x > row.x + 100.0)
  })
}

// ## Every screen

// These are on each side of the widths where the layout changes, and at steps between them.
const widths = [360, 390, 420, 460, 520, 640, 768, 769, 820, 900, 960, 1_024, 1_100, 1_180, 1_280]

// Each reason is as long as one can be, and has a word that fits on no line.
fn long_reason() -> Text { "Because {"x".repeat(150)}{" count again".repeat(11)}" }

fn expect_whole(tab: BrowserTab) {
  expect tab.has_text(css("body"), "¥")
  for width in widths {
    tab.resize(width, 900)
    for text in ["¥", "Because"] {
      if tab.has_text(css("body"), text) { expect_in_view(tab, text) }
    }

    for sign in ["−¥", "+¥"] { expect_unbroken(tab, sign) }
  }
}

// A line can break after a sign, unless the amount's element is one line high or the amount comes
// too early to reach the line's end.
fn expect_unbroken(tab: BrowserTab, sign: Str) {
  texts = tab.texts(holders_of(sign))
  expect texts.sum(it => it.split_text(sign).list().size - 1)
    == tab.texts(css("body"))[0].split_text(sign).list().size - 1
  if texts.is_empty() { return }
  for i, box in tab.bounding_boxes(holders_of(sign)) {
    expect box.height < two_lines or 0 < texts[i].cut_text(sign).0.char_count() < 10
  }
}

// Ann's ¥60 million for 10 February, at the highest rates, is accepted, and Sue's amendment takes
// it back. Cy's sheet has been returned. This also returns Cy, and the id of that model.
fn large_figures() -> (Floor, TestClient, Text) {
  floor = open_floor(round_ladder(), [(february(11), 10)])
  Floor { ann, ann_id, sue, tom, k1, .. } = floor
  ladder = ladder_of(
    [(10, 10_000), (20, 9_000), (30, 8_000), (40, 7_000), (5_000, 6_500), (4_000, 6_000)],
    5_000,
  )
  k2 = add_model(sue, "Falcon2 Pro Enclosed 60W", ladder)
  build(ann, february(10), k2, 9_999)
  accept_all(sue)
  _ = sue.send(amending(sue, ann_id, february(10), [(k1, 12)], long_reason()))

  (cy, cy_id) = invited("cy")
  build(cy, february(12), k1, 3)
  tom.send(Server.review.send_back(cy_id, Seen.of(sheet_on(cy, february(12))), long_reason()))
  build(joined("bo"), february(10), k1, 14)
  (floor, cy, k2)
}

test "Review and its questions show every amount and reason whole" with test_tabs {
  set_time_limit(5m)
  play(() => {
    (Floor { sue, tom, .. }, _, _) = large_figures()
    address = "/review?lang={each("en", "zh")}"
    for supervisor in [sue, copy tom] {
      tab = supervisor.open_tab(address)
      expect_whole(tab)
      tab.click(css(".waiting-days button"))
      expect_whole(tab)
    }

    tab = tom.open_tab(address)
    if each(true, false) {
      tab.click(css(".pile:has(.amendment) button.primary"))
      expect_whole(tab)
    } else {
      tab.click(css(".waiting-days button"))
    }

    tab.click(css("dialog button.primary"))
    expect_whole(tab)
  })
}

test "every screen apart from Review shows each amount and reason whole" with test_tabs {
  set_time_limit(5m)
  play(() => {
    (Floor { ann, ann_id, sue, tom, .. }, cy, k2) = large_figures()
    sue.send(closing(sue, in_2027(2)))
    accept_all(tom)
    language = each("en", "zh")
    for (person, path, query, then_click) in [
      (copy sue, "/payroll", "", ""),
      (copy sue, "/payroll", "month=2027-02", ""),
      (copy sue, "/payroll/{ann_id}", "", ""),
      (copy sue, "/orders", "model={k2}&units=9999", ""),
      (copy sue, "/models", "", ""),
      (sue, "/models/{k2}", "", ""),
      (copy ann, "/earnings", "month=2027-02", ""),
      (copy ann, "/earnings", "", "button.row-link"),
      (copy ann, "/ladders", "", ""),
      (ann, "/sheet", "date=2027-02-10", "article button"),
      (copy cy, "/sheet", "date=2027-02-12", ""),
      (cy, "/earnings", "", "button.row-link"),
    ] {
      tab = person.open_tab("{path}?lang={language}&{query}")
      if not then_click.is_empty() { tab.click(css(then_click)) }
      if path == "/sheet" { tab.type("Falcon2 Pro Enclosed 60W", "9999") }
      expect_whole(tab)
      tab.close()
    }
  })
}
