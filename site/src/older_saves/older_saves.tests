// What earlier versions of the page saved still opens. The joints are as those versions wrote them.
import json
import test_tabs { BrowserTab, css }
import ../helpers {
  enter, expect_asked_about_first, is_ticked, joints, open_saved, open_text, other_desk, pick, rows,
  schedule_and_washers, set_description, set_on_both, set_usual,
}
import ../rules/shop { typical_shop }

with test_tabs

// From the first version. B1's washers are at both of its holes, and B2 was turned round before the
// gusset was drilled for it.
const first_lap: Str = embed "first_lap.json"

// From before a joint could have one length for each size.
const n4_before_the_tick: Str = embed "n4_before_the_tick.json"

// A lap of one bolt, from a page that kept the washers of a second after its row was removed.
const lap_with_leftovers: Str = embed "lap_with_leftovers.json"

// A lap's own file. B2 was given two head washers, and then both patterns were moved by a pitch.
const lap_in_doubt: Str = embed "lap_in_doubt.json"

// Where a joint was saved, and what was written round it there.
table Source          | wrapping: Str {
  browser_before_jobs | `{"shop":SHOP,"last_opened":1,"next_id":2,"folders":[{"id":1,RELEASED}]}`
  browser             | `{"name":"","shop":SHOP,"folders":[{"id":1,RELEASED,"count":1}],"last_opened":1,"next_id":2}`
  own_file            | `{"bolted_joint":{RELEASED}}`
  job_file            | `{"job":{"name":"","shop":SHOP,"joints":[{RELEASED,"count":1}]}}`
}

fn saved_as_released(source: Source, joint: Str) -> Text {
  releases = `{"signatures":[{"by":"Ines","on":"2027-01-02"}],"latest":{"joint":JOINT,"shop":SHOP}}`
  source.wrapping
    .replace("RELEASED", `"joint":JOINT,"releases":` + releases)
    .replace("JOINT", joint)
    .replace("SHOP", json.encode(typical_shop()))
}

fn open_released(source: Source, joint: Str, mark: Str) -> BrowserTab {
  saved = saved_as_released(source, joint)
  if source is :browser_before_jobs | :browser { return open_saved(saved) }
  tab = other_desk()
  open_text(tab, saved)
  if source == :job_file {
    tab.click("Open")
    tab.click("Open {mark}")
  }

  tab
}

const first_rows: List<Text> = [
  "B1 | 1 | M20 × 55 | Strap (10) + Gusset (12) | 22 | 2 | 1 | Near side",
  "B2 | 1 | M20 × 50 | Strap (10) + Gusset (12) | 22 | 0 | 1 | Far side",
]

test "what the first version saved keeps its stamp, and its bolts keep both direction and washers" {
  tab = open_released(each(Source.browser_before_jobs, :own_file), first_lap, "L1")
  listed = joints(tab)
  open_text(tab, saved_as_released(:own_file, first_lap))
  expect tab.is_visible("See Rev 1") and joints(tab) == listed
  tab.click("Release sheet")
  expect rows(tab, "Bolt schedule") == first_rows
  tab.click("Joint")
  for (field, choice) in [("Nut on", "Far side"), ("Nut washers", "3")] {
    set_usual(tab, field, choice)
  }

  tab.reload()
  tab.click("Release sheet")
  expect rows(tab, "Bolt schedule") == first_rows
}

test "the first version's bolts stay as they were when a member is moved or turned, and the stamp comes back" {
  tab = open_released(each(Source.browser_before_jobs, :own_file), first_lap, "L1")
  tab.click("Edit Strap")
  for (field, text) in [
    ("Offset across", "300"), ("Turned", "180"), ("From the end", "110"), ("Offset across", "0"),
  ] {
    enter(tab, field, text)
  }

  tab.click("Go to release")
  expect rows(tab, "Bolt schedule") == first_rows
  tab.click("Joint")
  enter(tab, "Turned", "0")
  enter(tab, "From the end", "40")
  expect tab.is_visible("See Rev 1")
}

test "an N4 that was released before there was a tick keeps its stamp and its four lengths" {
  tab = open_released(each(Source.browser, :own_file, :job_file), n4_before_the_tick, "N4")
  expect tab.is_visible("See Rev 1") and not is_ticked(tab)
  expect tab.texts(css(".checks .bolts li"))
    == ["M16 × 45 3 bolts", "M20 × 50 3 bolts", "M20 × 55 3 bolts", "M20 × 65 8 bolts"]
}

test "a joint that was saved with a removed bolt's washers keeps its stamp, and not the washers" {
  tab = open_released(each(Source.browser, :own_file, :job_file), lap_with_leftovers, "L1")
  expect tab.is_visible("See Rev 1")

  // The very first edit may be the one that drills the hole.
  edits: List<(Str, Str)> = [("Row pitch", "140"), ("Rows", "2")]
  for (field, text) in if each(false, true) { edits.reversed() } else { edits } {
    set_on_both(tab, field, text)
  }

  tab.click("Go to release")
  expect rows(tab, "Bolt schedule")
    == ["B1–B2 | 2 | M20 × 50 | Strap (10) + Gusset (12) | 22 | 0 | 1 | Near side"]
}

test "a joint that was saved with a question about its washers still asks it, and is saved the same" {
  tab = other_desk()
  open_text(tab, lap_in_doubt)
  expect_asked_about_first(tab)
  pick(tab, "Save this joint as a file")
  expect tab.downloads()[0].text() == lap_in_doubt.replace("\n", "")
  set_description(tab, "Still in doubt")
  expect_asked_about_first(tab)
  tab.click("Keep those shown")
  expect tab.is_visible("Go to release")
  expect schedule_and_washers(tab) == [
    "B1 | M20 × 55 | 2 | 1 | Near side",
    "B2 | M20 × 50 | 0 | 1 | Near side",
    "4 | Washer M20 | ",
  ]
}
