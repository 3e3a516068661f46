// Amounts and reasons show whole, in a window of any width.
import test_tabs { BrowserTab, css }
import server/scenarios
import ./account { joined }
import ./amendments { Floor, amend, floor_with }
import ./main { play }
import ./review { accepting }
import ./sheets { build, february }

with scenarios

// The tallest line of text is less than this, and two of the smallest are more.
const two_lines = 35.0

// The innermost elements that show this text.
fn holders_of(text: Str) -> Text { css(":not(:has(*))", showing: text) }

// Nothing that holds the text is too narrow for it, so it isn't cut off, or out of view to one
// side. A data table juts into its parent's margins by design.
fn expect_in_view(tab: BrowserTab, text: Str) {
  expect not tab.overflows_horizontally(css("html, :not(:has(.data-table))", showing: text))
}

test "Review, earnings and a payslip show a negative amendment whole" with test_tabs {
  play(() => {
    Floor { ann, ann_id, sue, tom, k1 } = floor_with([(february(10), 120), (february(11), 10)])
    amend(sue, ann_id, february(10), k1, 12)
    build(joined("bo"), february(10), k1, 14)
    review = sue.open_tab("/review")
    for width in [360, 390] {
      review.resize(width, 800)
      expect_in_view(review, "−¥1,800.00")
      expect review.bounding_boxes(holders_of("−¥1,800.00")).map(it => it.height < two_lines)
        == [true, true]

      review.click("Accept this day: Wed · Feb 10, 2027")
      expect_in_view(review, "You wrote this amendment, so it needs another supervisor.")
      review.click("Cancel")
    }

    tom.send(accepting(tom, "ann", february(10)))
    for tab in [
      ann.open_tab("/earnings?month=2027-02"),
      sue.open_tab("/payroll/{ann_id}?month=2027-02"),
    ] {
      for width in [360, 780, 820, 900, 1_280] {
        tab.resize(width, 900)
        for text in ["−¥2,200.00", "Amendment"] {
          expect_in_view(tab, text)
          expect tab.bounding_box(holders_of(text)).height < two_lines
        }
      }
    }
  })
}
