// What the server sends when a screen is opened by its address, before any script has run. It only
// draws screens under `stet test --browser`, so test/opening.sh runs these for the gate.
// A panic in the server fails a test by itself.
import test_tabs { browser_only, css }
import time { Date }
import server/scenarios { TestClient, anonymous, wait }
import ../share/ladder { Built, Units, round_ladder }
import ../share/priced_work { Stage }
import ./account { signed_in }
import ./helpers/actions { accept_all, amend, build, change_model, closing, returning }
import ./helpers/dates { february, in_2027, march }
import ./helpers/floor { Floor, open_floor }
import ./main { play }
import ./people

with scenarios, test_tabs

// This leaves out the scripts, where the queries' results are even if nothing was drawn.
fn markup_of(person: TestClient, address: Str) -> Text {
  document = person.get(address).body
  (document.cut_text("<body>").1 else panic("there's no body")).cut_text("<script").0
}

// The markup's words, with one space between elements.
fn words_in(markup: Str) -> Text {
  pieces = markup.split('>').list().map(piece => piece.cut('<').0.trim())
  pieces.filter(piece => not piece.is_empty()).join(" ").replace("&#39;", "'")
}

fn expect_to_read(person: TestClient, address: Str, phrases: [Str]) {
  words = words_in(markup_of(person, address))
  for phrase in phrases { expect words.contains(phrase) }
}

test "a new sheet arrives ready to read, in either language" {
  browser_only()
  play(() => {
    ann = open_floor(round_ladder()).ann
    expect_to_read(ann, "/sheet", [
      "Today's sheet",
      "Hand in",
      "Enter a number to see what the day pays.",
    ])
    expect markup_of(ann, "/sheet").contains(">K1</span><input")
    expect_to_read(ann, "/sheet?lang=zh", ["做了多少台？", "输入台数，即可看到当天工资。"])
  })
}

// Ann's 14 units of 1 March are accepted, and her 6 of 2 March are waiting.
fn two_days() -> Floor {
  floor = open_floor(round_ladder(), [(march(1), 14)])
  build(floor.ann, march(2), floor.k1, 6)
  floor
}

test "a waiting, a returned and an accepted sheet each arrive with their price" {
  browser_only()
  play(() => {
    Floor { ann, sue, .. } = two_days()
    expect_to_read(ann, "/sheet?date=2027-03-01", ["Total ¥400.00"])
    expect_to_read(ann, "/sheet?date=2027-03-02", ["6 × ¥25.00", "Estimated total ¥150.00"])

    sue.send(returning(sue, "ann", march(2)))
    expect_to_read(ann, "/sheet?date=2027-03-02", [
      "sue returned this sheet: Count again.",
      "Hand in again",
      "Estimated total ¥150.00",
    ])
  })
}

test "once its script has come, that sheet's total is for what's typed, or there's none" {
  browser_only()
  play(() => {
    tab = open_floor(round_ladder()).ann.open_tab("/sheet")
    tab.resize(each(1_280, 360), 800)
    tab.type("K1", "14")
    expect tab.texts(css(".total b")) == ["¥400.00"]
    tab.type("K1", "12台")
    expect tab.is_visible("Enter a whole number from 0 to 9,999.")
    expect not tab.has_text(css("main"), "¥")
    tab.type("K1", "14")
    expect tab.texts(css(".total b")) == ["¥400.00"]

    tab.set_network(:offline)
    tab.type("K1", "20")
    wait(10s)
    expect not tab.has_text(css("main"), "¥")
  })
}

// ## Every screen

// test/opening.sh fails unless each view's address is in one of these two lists.
const arrive_drawn: List<Text> = [
  `/`, `/sheet`, `/ladders`, `/earnings`, `/account`, `/payroll/{id}`, `/payroll/{id}/{date}`,
  `/models/new`, `/forgot-password`, `/reset`, `/no-such-screen`,
]

// The server leaves the supervisors' queries to the browser.
const may_wait_for_script: List<Text> = [
  `/review`,
  `/orders`,
  `/payroll`,
  `/models`,
  `/models/{id}`,
  `/people`,
]

// Someone who may not use a screen gets a refusal or the sign-in form, which has to be drawn too.
fn open_every_screen(floor: Floor, date: Date, language: Str) {
  query = "lang={language}&date={date}&month={date.year_month()}"
  for person in [copy floor.ann, copy floor.sue, signed_in("admin"), anonymous()] {
    for path in arrive_drawn + may_wait_for_script {
      id = if path.starts_with("/models") { floor.k1 } else { floor.ann_id }
      address = "{path.replace(`{id}`, id).replace(`{date}`, "{date}")}?{query}"
      expect markup_of(person, address).contains("<main") or may_wait_for_script.has(path)
    }
  }
}

test "anyone can open any screen while an amendment is waiting" {
  browser_only()
  play(() => {
    floor = two_days()
    Floor { ann, ann_id, sue, k1, .. } = floor
    amend(ann, ann_id, march(1), k1, 12)
    language = each("en", "zh")
    for day in 1..=4 { open_every_screen(floor, march(day), language) }

    expect_to_read(ann, "/ladders", ["My ladders", "18 built"])
    expect_to_read(ann, "/earnings", ["My earnings", "To pay ¥400.00", "−¥50.00"])
    expect_to_read(ann, "/account", ["Your account", "Change password"])
    expect_to_read(ann, "/sheet?date=2027-03-01", ["Estimated difference −¥50.00"])
    expect_to_read(sue, "/payroll/{ann_id}", ["To pay ¥400.00", "−¥50.00", "18 built"])
    expect_to_read(sue, "/payroll/{ann_id}/2027-03-01", ["Estimated difference −¥50.00"])
    expect_to_read(anonymous(), "/sheet", ["Welcome", "Sign in"])
    expect_to_read(anonymous(), "/forgot-password", ["Send a link"])
    expect_to_read(anonymous(), "/reset", ["Choose a password", "Set password"])
  })
}

test "any screen opens at the first and the last date that there is" {
  browser_only()
  play(() => {
    date = Date.parse(each("0000-01-01", "9999-12-31")) else never
    open_every_screen(two_days(), date, each("en", "zh"))
  })
}

// What became of a day's sheet. An amendment has its new count.
type Fate = no_sheet | waiting | returned | accepted | amended(count: Built, stage: Stage)
data Work { units: Units, fate: Fate }
type Days = List<Work> where it.size == 4

// These are in two months, and the last is today.
const work_dates: List<Date> = [february(27), february(28), march(2), march(3)]

fn Floor.decide(self, date: Date, is_returned: Bool) {
  if is_returned { @sue.send(returning(@sue, "ann", date)) } else { accept_all(@sue) }
}

// Nothing can be accepted while an earlier day is waiting, so what's left waiting comes last.
fn Floor.work(self, days: Days) {
  for i, Work { units, fate } in days {
    if fate is :no_sheet | :waiting { continue }
    build(@ann, work_dates[i], @k1, units)
    @decide(work_dates[i], fate is :returned)
    if fate is :amended(count, stage) and count != units and stage is not :waiting {
      amend(@ann, @ann_id, work_dates[i], @k1, count)
      @decide(work_dates[i], stage is :returned)
    }
  }

  for i, Work { units, fate } in days {
    if fate is :waiting { build(@ann, work_dates[i], @k1, units) }
    if fate is :amended(count, :waiting) and count != units {
      amend(@ann, @ann_id, work_dates[i], @k1, count)
    }
  }
}

type Event = nothing | month_closed | model_retired | ann_promoted
type Choice = Int where 0 <= it <= 4  // one of those dates, or else any other

test "no screen panics or arrives blank, whatever has become of the work" (
  days: Days,
  then: Event,
  opened: Choice,
  other_date: Date,
  is_chinese: Bool,
) {
  browser_only()
  play(() => {
    floor = open_floor(round_ladder())
    Floor { ann_id, sue, k1, .. } = floor
    floor.work(days)
    match then {
      :nothing => {}
      :month_closed => sue.send(closing(sue, in_2027(2)))
      :model_retired => change_model(sue, k1, (edit it) => { it.is_retired = true })
      :ann_promoted => signed_in("admin").send(Server.people.set_role(ann_id, :supervisor))
    }

    date = work_dates.get(opened) else other_date
    open_every_screen(floor, date, if is_chinese { "zh" } else { "en" })
  })
}
