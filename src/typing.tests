// The price on a screen is for what has been typed there, or else there's none.
import test_tabs { BrowserTab, css }
import server/scenarios { wait }
import ../share/ladder { round_ladder }
import ./helpers/actions { add_model, sheet_on }
import ./helpers/dates { february, march }
import ./helpers/floor { Floor, open_floor }
import ./main { play }

with scenarios

const bad_count = "Enter a whole number from 0 to 9,999."
const bad_units = "Enter a whole number from 1 to 9,999."
const bad_date = "That date isn't complete, or doesn't exist."

fn paste_over(tab: BrowserTab, field: Str, text: Str) {
  tab.press_in(field, "ctrl+a")
  if text.is_empty() { tab.press("backspace") } else { tab.paste(field, text) }
}

test "a sheet has no total while a count can't be read" with test_tabs {
  play(() => {
    floor = open_floor(round_ladder())
    _ = add_model(floor.sue, "K2")
    tab = floor.ann.open_tab("/sheet")
    tab.resize(each(1_280, 360), 800)
    expect tab.is_visible("Enter a number to see what the day pays.")
    tab.type("K2", "1")
    for count in ["12台", "12.0", "10000", "-3"] {
      tab.type("K1", count)
      expect tab.is_visible(bad_count) and not tab.has_text(css("main"), "¥")
    }

    for (count, pay) in [("12", "¥380.00"), ("１２", "¥380.00"), ("", "¥30.00")] {
      tab.type("K1", count)
      expect tab.texts(css(".total b")) == [pay] and not tab.is_visible(bad_count)
    }
  })
}

test "an order has no quote while its units can't be read" with test_tabs {
  play(() => {
    tab = open_floor(round_ladder(), [(february(25), 14)]).sue.open_tab("/orders")
    expect tab.is_visible("ann · ¥2,080.00")
    if each(true, false) { paste_over(tab, "Units", "250台") } else { tab.type("Units", "1 000") }
    expect tab.is_visible(bad_units) and not tab.has_text(css("main"), "¥")
    tab.press("enter")
    expect tab.is_visible(bad_units) and not tab.has_text(css("main"), "¥")

    for (units, cost) in [("250", "¥5,080.00"), ("1,000", "¥20,080.00"), ("２５０", "¥5,080.00")] {
      tab.type("Units", units)
      expect tab.is_visible("ann · {cost}") and not tab.is_visible(bad_units)
    }
  })
}

// Each screen that prices a number as it's typed. Ann's 14 units of 25 February are accepted.
table Pricer | field: Str | shows_price_in: Str      | refusal: Str {
  sheet      | "K1"       | "aside .total b, form b" | bad_count
  amendment  | "K1"       | "aside .total b, form b" | bad_count
  order      | "Units"    | ".cheapest h2"           | bad_units
}

// On a phone, the forms have a second total.
fn Pricer.open(self, floor: Floor) -> BrowserTab {
  tab = match self {
    :sheet => floor.ann.open_tab("/sheet")
    :amendment => floor.ann.open_tab("/sheet?date=2027-02-25")
    :order => floor.sue.open_tab("/orders")
  }

  tab.resize(360, 800)
  if self is :amendment { tab.click("Amend this day") }
  tab
}

// Above 30, each further unit pays ¥20.
type Number = Int where 31 <= it <= 9_999

fn Pricer.prices_of(self, units: Number) -> List<Text> {
  pay = 800 + (units - 30) * 20
  match self {
    :sheet => List.filled(2, "¥{(pay + 14 * 20 - 400).with_commas()}.00")
    :amendment => List.filled(2, "+¥{(pay - 400).with_commas()}.00")
    :order => ["ann · ¥{(pay + 14 * 20 - 400).with_commas()}.00"]
  }
}

type Spelling = plain | commas | padded | with_unit | spaced | decimal | negative | too_many

fn Spelling.of(self, number: Number) -> Text {
  match self {
    :plain => "{number}"
    :commas => number.with_commas()
    :padded => " {number} "
    :with_unit => "{number}台"
    :spaced => "{number / 10} {number % 10}"
    :decimal => "{number}.5"
    :negative => "-{number}"
    :too_many => "{number + 9_969}"
  }
}

data Entry { number: Number, spelling: Spelling, is_pasted: Bool, then_leaves: Bool }
type Entries = List<Entry> where 4 <= it.size <= 6

test "a price is for the number in the field, whatever was there before" (
  pricer: Pricer,
  entries: Entries,
) with test_tabs {
  play(() => {
    tab = pricer.open(open_floor(round_ladder(), [(february(25), 14)]))
    for Entry { number, spelling, is_pasted, then_leaves } in entries {
      text = spelling.of(number)
      if is_pasted { paste_over(tab, pricer.field, text) } else { tab.type(pricer.field, text) }
      if then_leaves { tab.click(css("h1")) }

      is_readable = spelling is :plain | :commas | :padded
      expect tab.texts(css(pricer.shows_price_in))
        == if is_readable { pricer.prices_of(number) } else { [] }
      expect tab.is_visible(pricer.refusal) != is_readable and tab.value(pricer.field) == text
    }
  })
}

test "the last price doesn't stand in for one that the server didn't give" with test_tabs {
  play(() => {
    (pricer, floor) =
      (Pricer.all[each(0..Pricer.all.size)], open_floor(round_ladder(), [(february(25), 14)]))
    tab = pricer.open(floor)
    tab.type(pricer.field, "40")
    tab.set_network(:offline)
    tab.type(pricer.field, "50")
    wait(10s)
    expect tab.texts(css(pricer.shows_price_in)) == []
  })
}

test "an order has no quote while its units are blank, or its date isn't one" with test_tabs {
  play(() => {
    tab = open_floor(round_ladder(), [(february(25), 14)]).sue.open_tab("/orders")
    paste_over(tab, "Units", "")
    expect tab.is_visible(bad_units) and not tab.has_text(css("main"), "¥")

    tab.type("Units", "100")
    tab.focus("Start date (today if blank)")
    for key in "04312027".chars { tab.press("{key}") }
    expect tab.is_visible(bad_date) and not tab.has_text(css("main"), "¥")

    // By then Ann will have moved back to the first step.
    tab.type("Start date (today if blank)", "2027-04-30")
    expect tab.is_visible("ann · ¥2,200.00") and not tab.is_visible(bad_date)
  })
}

// ## The work date

// Starts at the month, and presses a key every 200 ms. Each key's reply takes the next delay.
fn type_work_date(tab: BrowserTab, keys: Str, delays: [Duration]) {
  tab.focus("Work date")
  for i, key in keys.bytes {
    if delays.get(i) is some(delay) {
      tab.set_network(:late_reply(delay), only: "/_calls/sheets/day", optional: true)
    }

    tab.press("{Char(key)}")
    wait(200ms)
  }

  wait(5s)
}

test "a work date that's typed on a slow network is the day that opens" with test_tabs {
  play(() => {
    tab = open_floor(round_ladder()).ann.open_tab("/sheet")
    type_work_date(tab, "12152026", List.filled(8, 400ms))
    expect tab.value("Work date") == "2026-12-15"
    expect tab.texts(css("hgroup")) == ["Sheet for Dec 15 Tuesday, December 15, 2026"]

    for (delay, replies) in [(300ms, 1), (100ms, 4), (300ms, 4), (2s, 4)] {
      tab.set_network(:ok)
      tab.visit("/sheet?date=2026-12-31")
      type_work_date(tab, "1125", List.filled(replies, delay))
      expect tab.value("Work date") == "2026-11-25"
      expect tab.texts(css("hgroup")) == ["Sheet for Nov 25 Wednesday, November 25, 2026"]
    }
  })
}

type DaysAgo = Int where 0 <= it <= 365
type Tenths = Int where 0 <= it <= 25
type Delays = List<Tenths> where it.size == 8

test "counts go to the date that was typed, whenever and in whatever order the replies come" (
  opened: DaysAgo,
  wanted: DaysAgo,
  delays: Delays,
) with test_tabs {
  play(() => {
    (ann, date) = (open_floor(round_ladder()).ann, march(3).plus_days(-wanted) else never)
    tab = ann.open_tab("/sheet?date={march(3).plus_days(-opened) else never}")
    keys = "{date.month.zero_pad(2)}{date.day.zero_pad(2)}{date.year}"
    type_work_date(tab, keys, delays.map(tenths => 100ms * tenths))
    expect tab.value("Work date") == "{date}"

    tab.set_network(:ok)
    tab.type("K1", "4")
    tab.click("Hand in")
    expect sheet_on(ann, date).units == 4
  })
}

test "no other day's sheet stands in for a work date that doesn't exist" with test_tabs {
  play(() => {
    tab = open_floor(round_ladder()).ann.open_tab("/sheet?date=2026-12-31")
    type_work_date(tab, "1131", [300ms])
    expect tab.is_visible(bad_date) and not tab.is_visible("Hand in")

    tab.click("Mar 2: No sheet")
    expect tab.value("Work date") == "2027-03-02" and tab.is_visible("Hand in")

    // The last real date that her keys spelled was 3 November.
    tab.back()
    expect tab.value("Work date") == "2026-11-03" and tab.is_visible("Sheet for Nov 3")
  })
}
