// What the server sends when a screen is opened by its address, before any script has run. It only
// draws screens under `stet test --browser`, so test/opening.sh runs these for the gate.
// A panic in the server fails a test by itself.
import test_tabs { browser_only, css }
import server/scenarios { TestClient, wait }
import ./amendments { Floor, floor_with }
import ./main { play }
import ./review { returning }
import ./sheets { build }
import ./state { march }

with scenarios, test_tabs

// This leaves out the scripts, where the queries' results are even if nothing was drawn.
fn markup_of(person: TestClient, address: Str) -> Text {
  document = person.get(address).body
  (document.cut_text("<body>").1 else panic("there's no body")).cut_text("<script").0
}

// The markup's words, with one space between elements.
fn words_in(markup: Str) -> Text {
  pieces = markup.split('>').list().map(piece => piece.cut('<').0.trim())
  pieces.filter(piece => not piece.is_empty()).join(" ").replace("&#39;", "'")
}

fn expect_to_read(person: TestClient, address: Str, phrases: [Str]) {
  words = words_in(markup_of(person, address))
  for phrase in phrases { expect words.contains(phrase) }
}

test "a new sheet arrives ready to read, in either language" {
  browser_only()
  play(() => {
    ann = floor_with([]).ann
    expect_to_read(ann, "/sheet", [
      "Today's sheet",
      "Hand in",
      "Enter a number to see what the day pays.",
    ])
    expect markup_of(ann, "/sheet").contains(">K1</span><input")
    expect_to_read(ann, "/sheet?lang=zh", ["做了多少台？", "输入台数，即可看到当天工资。"])
  })
}

// Ann's 14 units of 1 March are accepted, and her 6 of 2 March are waiting.
fn two_days() -> Floor {
  floor = floor_with([(march(1), 14)])
  build(floor.ann, march(2), floor.k1, 6)
  floor
}

test "a waiting, a returned and an accepted sheet each arrive with their price" {
  browser_only()
  play(() => {
    Floor { ann, sue, .. } = two_days()
    expect_to_read(ann, "/sheet?date=2027-03-01", ["Total ¥400.00"])
    expect_to_read(ann, "/sheet?date=2027-03-02", ["6 × ¥25.00", "Estimated total ¥150.00"])

    sue.send(returning(sue, "ann", march(2)))
    expect_to_read(ann, "/sheet?date=2027-03-02", [
      "sue returned this sheet: Count again.",
      "Hand in again",
      "Estimated total ¥150.00",
    ])
  })
}

test "once its script has come, that sheet's total is for what's typed, or there's none" {
  browser_only()
  play(() => {
    tab = floor_with([]).ann.open_tab("/sheet")
    tab.resize(each(1_280, 360), 800)
    tab.type("K1", "14")
    expect tab.texts(css(".total b")) == ["¥400.00"]
    tab.type("K1", "12台")
    expect tab.is_visible("Enter a whole number from 0 to 9,999.")
    expect not tab.has_text(css("main"), "¥")
    tab.type("K1", "14")
    expect tab.texts(css(".total b")) == ["¥400.00"]

    tab.set_network(:offline)
    tab.type("K1", "20")
    wait(10s)
    expect not tab.has_text(css("main"), "¥")
  })
}
