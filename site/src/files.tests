import json
import test_tabs { BrowserTab, css, open_tab }
import ./helpers {
  enter, is_ticked, issues, open_cleared, open_saved, open_text, pick, release, rows,
  set_description, set_mark, set_on_both, set_usual, stamps,
}
import ./rules/shop { typical_shop }

with test_tabs

fn saved_release() -> Text {
  tab = open_cleared()
  release(tab, 1)
  pick(tab, "Save this joint as a file")
  expect tab.downloads()[0].name == "joint N4.json"
  tab.downloads()[0].text()
}

// Its own example is given another mark, so that it doesn't hold the file's N4.
fn other_desk() -> BrowserTab {
  tab = open_tab("/", browser: "other")
  set_mark(tab, "X1")
  tab
}

fn joints(tab: BrowserTab) -> List<Text> {
  tab.click("Joints")
  listed = tab.texts(css("[role=menuitemradio]"))
  tab.press("escape")
  listed
}

test "a joint's file brings its release to another desk" {
  other = other_desk()
  open_text(other, saved_release())
  expect other.is_visible("See Rev 1")
}

test "a file that was changed after its release is checked like any other joint" {
  other = other_desk()
  open_text(other, saved_release().replace(`"along":45.0`, `"along":49.0`))
  expect stamps(other) == ["Held", "Held"]
}

test "a file whose signatures were taken out isn't released" {
  (start, rest) = saved_release().cut_text(`"signatures":[`)
  (_, end) = (rest else panic("the file has its signatures")).cut(']')
  other = other_desk()
  open_text(other, "{start}\"signatures\":[]{end else ""}")
  expect stamps(other) == ["Unsigned", "Unsigned"]
  expect other.is_visible("Release as Rev 1") and not other.is_visible("Bag list as CSV")
}

test "a file whose signature has no name isn't released, and can be signed" {
  other = other_desk()
  open_text(other, saved_release().replace(`"by":"Ines"`, `"by":" "`))
  expect stamps(other) == ["Unsigned", "Unsigned"]
  expect other.texts(css(".release aside > p")) == ["Every check passes."]
  release(other, 2)
  expect stamps(other) == ["Released", "Released"]
}

test "a file whose joint has no mark is held until it's given one" {
  other = other_desk()
  open_text(other, saved_release().replace(`"mark":"N4"`, `"mark":""`))
  expect issues(other) == ["No mark"]
  set_mark(other, "N5")
  expect other.is_visible("Go to release")
}

test "a file that isn't a usable joint changes nothing" {
  text = saved_release()
  other = open_tab("/", browser: "other")
  for spoiled in [
    "",
    "[1]",
    text.replace(`"id":5`, `"id":4`),
    text.replace(`"thickness":8.0`, `"thickness":-8`),
  ] {
    open_text(other, spoiled)
    expect other.is_visible("Held by 3 issues")
  }

  expect other.has_text(
    css(".toasts"),
    "That file isn't a job, a joint or a set of tables from this page.",
  )
}

test "the shop's tables go to another desk, where they can be undone" {
  tab = open_tab("/")
  tab.click("Shop tables")
  enter(tab, "Spares", "12")
  tab.click("Save as a file")
  other = open_tab("/", browser: "other")
  open_text(other, tab.downloads()[0].text())
  expect other.is_visible("No released joint would lose its stamp.")
  other.click("Replace")
  expect other.value("Spares") == "12"
  other.click("Undo")
  expect other.value("Spares") == "5"
}

test "a file of tables changes nothing if it's cancelled, and needs no question if it's the same" {
  tab = open_cleared()
  release(tab, 1)
  tab.click("Shop tables")
  tab.click("Save as a file")
  tab.click("Joint")
  (same, saved) = (tab.downloads()[0].text(), tab.stored(:local, "drawer"))
  open_text(tab, same.replace(`"spare_percent":5`, `"spare_percent":6`))
  expect tab.is_visible("1 released joint would lose its stamp.")
  tab.click("Cancel")
  expect tab.is_visible("See Rev 1") and tab.stored(:local, "drawer") == saved
  open_text(tab, same)
  expect not tab.is_visible("Cancel") and tab.stored(:local, "drawer") == saved
  expect tab.is_visible("The tables in that file are the same as the shop's.")
}

test "the bag list's file keeps the spares apart" {
  tab = open_cleared()
  tab.click("Release sheet")
  expect not tab.is_visible("Bag list as CSV")
  release(tab, 1)
  tab.click("Bag list as CSV")
  file = tab.downloads()[0]
  expect file.name == "bag list N4 rev 1.csv"
  lines = file.text().replace(`"`, "").lines().map(line => Text(line.trim()))
  expect lines.size == 17
  expect lines.has("N4,1,Joint,8,Bolt M20 × 65, grade 8.8,B1–B8")
  expect lines.has("N4,1,Spares,1,Bolt M20 × 65, grade 8.8,")
}

test "tables that a file replaced can be brought back after a joint is opened" {
  tab = open_tab("/")
  tab.click("Shop tables")
  tab.click("Save as a file")
  pick(tab, "Save this joint as a file")
  other = open_tab("/", browser: "other")
  other.click("Shop tables")
  enter(other, "Spares", "12")
  open_text(other, tab.downloads()[0].text())
  other.click("Replace")
  open_text(other, tab.downloads()[1].text())
  other.click("Shop tables")
  expect other.value("Spares") == "5" and not other.is_disabled("Undo")
  other.click("Undo")
  expect other.value("Spares") == "12"
}

test "a file that's the same as a joint here adds nothing, and an older one holds them both" {
  tab = open_cleared()
  release(tab, 1)
  pick(tab, "Save this joint as a file")
  file = tab.downloads()[0].text()
  open_text(tab, file)
  expect tab.is_visible("See Rev 1") and joints(tab) == ["Joint N4"]

  set_description(tab, "Node 4")
  release(tab, 2)
  open_text(tab, file)
  expect joints(tab) == ["Joint N4", "Joint N4"]
  expect tab.texts(css(".issue p")) == [
    "Another joint has the mark N4. This one is at Rev 1, and the other is at Rev 2. Rename or delete all but one.",
  ]

  pick(tab, "Delete this joint…")
  tab.click("Delete")
  expect tab.is_visible("See Rev 2") and joints(tab) == ["Joint N4"]
}

// A lap as the first version of the page wrote it. B1's washers are at both of its holes, and B2
// was turned round before the gusset was drilled for it.
const first_lap = `
  {"mark":"L1","title":"","grade":"g8_8",
  "fitting":{"nut_side":"near","head_washers":0,"nut_washers":1},"obstructions":[],"plates":[
  {"id":1,"name":"Strap","thickness":10.0,"section":"flat","leg":80.0,
    "outline":{"length":400.0,"width":100.0,"angle":0.0,"along":60.0,"across":0.0},
    "patterns":[{"size":"m20","along":40.0,"across":0.0,"angle":0.0,"rows":2,"lines":1,
      "pitch":70.0,"gauge":70.0,"undrilled":[],"fittings":[
      {"spot":{"row":0,"line":0},"fitting":{"nut_side":"near","head_washers":2,"nut_washers":1}},
      {"spot":{"row":1,"line":0},"fitting":{"nut_side":"far","head_washers":0,"nut_washers":1}}]}]},
  {"id":0,"name":"Gusset","thickness":12.0,"section":"flat","leg":80.0,
    "outline":{"length":300.0,"width":200.0,"angle":0.0,"along":0.0,"across":0.0},
    "patterns":[{"size":"m20","along":100.0,"across":0.0,"angle":0.0,"rows":2,"lines":1,
      "pitch":70.0,"gauge":70.0,"undrilled":[],"fittings":[
      {"spot":{"row":0,"line":0},"fitting":{"nut_side":"near","head_washers":2,"nut_washers":1}}]}]}]}
  `

const first_rows: List<Text> = [
  "B1 | 1 | M20 × 55 | Strap (10) + Gusset (12) | 22 | 2 | 1 | Near side",
  "B2 | 1 | M20 × 50 | Strap (10) + Gusset (12) | 22 | 0 | 1 | Far side",
]

fn filled(template: Str, joint: Str = first_lap) -> Text {
  releases = `{"signatures":[{"by":"Ines","on":"2027-01-02"}],"latest":{"joint":JOINT,"shop":SHOP}}`
  template
    .replace("RELEASES", releases)
    .replace("JOINT", joint)
    .replace("SHOP", json.encode(typical_shop()))
}

fn first_file() -> Text {
  filled(`{"bolted_joint":{"joint":JOINT,"releases":RELEASES}}`)
}

// Opens that lap, released, from what the first version left in the browser or from its file.
fn open_first_lap(is_from_a_file: Bool) -> BrowserTab {
  if not is_from_a_file {
    return open_saved(
      filled(
        `{"shop":SHOP,"last_opened":1,"next_id":2,"folders":[{"id":1,"joint":JOINT,"releases":RELEASES}]}`
      )
    )
  }

  tab = open_tab("/")
  open_text(tab, first_file())
  tab
}

test "what the first version saved keeps its stamp, and its bolts keep both direction and washers" {
  tab = open_first_lap(each(false, true))
  listed = joints(tab)
  open_text(tab, first_file())
  expect tab.is_visible("See Rev 1") and joints(tab) == listed
  tab.click("Release sheet")
  expect rows(tab, "Bolt schedule") == first_rows
  tab.click("Joint")
  for (field, choice) in [("Nut on", "Far side"), ("Nut washers", "3")] {
    set_usual(tab, field, choice)
  }

  tab.reload()
  tab.click("Release sheet")
  expect rows(tab, "Bolt schedule") == first_rows
}

test "the first version's bolts stay as they were when a member is moved or turned, and the stamp comes back" {
  tab = open_first_lap(each(false, true))
  tab.click("Edit Strap")
  for (field, text) in [
    ("Offset across", "300"), ("Turned", "180"), ("From the end", "110"), ("Offset across", "0"),
  ] {
    enter(tab, field, text)
  }

  tab.click("Go to release")
  expect rows(tab, "Bolt schedule") == first_rows
  tab.click("Joint")
  enter(tab, "Turned", "0")
  enter(tab, "From the end", "40")
  expect tab.is_visible("See Rev 1")
}

// N4 as the page wrote it before a joint could have one length for each size.
const earlier_n4 = `
  {"mark":"N4","title":"Roof truss T2, bottom chord node","grade":"g8_8",
  "fitting":{"nut_side":"near","head_washers":0,"nut_washers":1},"plates":[{"id":4,
  "name":"Chord near","thickness":12.0,"outline":{"length":900.0,"width":150.0,"angle":0.0,
  "along":-450.0,"across":0.0},"section":"angle_right","leg":80.0,"patterns":[{"size":"m20",
  "along":225.0,"across":12.0,"angle":0.0,"rows":4,"lines":2,"pitch":150.0,"gauge":60.0,
  "undrilled":[],"fittings":[{"stet_version":2,"spot":{"row":2,"line":0},"own":{"nut_side":"far"},
  "id":0,"home":{"x":75000,"y":42000},"standing":"sure"},{"stet_version":2,"spot":{"row":2,
  "line":1},"own":{"nut_side":"far"},"id":1,"home":{"x":75000,"y":-18000},"standing":"sure"}]}]},
  {"id":1,"name":"Diagonal D1 near","thickness":8.0,"outline":{"length":340.0,"width":100.0,
  "angle":135.0,"along":200.0,"across":0.0},"section":"angle_left","leg":65.0,
  "patterns":[{"size":"m20","along":45.0,"across":-6.0,"angle":0.0,"rows":3,"lines":1,
  "pitch":70.0,"gauge":70.0,"undrilled":[],"fittings":[]}]},
  {"id":2,"name":"Diagonal D2","thickness":8.0,"outline":{"length":340.0,"width":100.0,
  "angle":45.0,"along":200.0,"across":0.0},"section":"angle_left","leg":65.0,
  "patterns":[{"size":"m20","along":45.0,"across":-6.0,"angle":0.0,"rows":3,"lines":1,
  "pitch":70.0,"gauge":70.0,"undrilled":[],"fittings":[]}]},
  {"id":3,"name":"Vertical V1","thickness":8.0,"outline":{"length":300.0,"width":80.0,
  "angle":90.0,"along":125.0,"across":0.0},"section":"angle_left","leg":50.0,
  "patterns":[{"size":"m16","along":35.0,"across":-6.0,"angle":0.0,"rows":3,"lines":1,
  "pitch":60.0,"gauge":70.0,"undrilled":[],"fittings":[]}]},
  {"id":0,"name":"Gusset","thickness":12.0,"outline":{"length":680.0,"width":410.0,"angle":0.0,
  "along":-340.0,"across":130.0},"section":"flat","leg":80.0,"patterns":[{"size":"m20",
  "along":115.0,"across":-118.0,"angle":0.0,"rows":4,"lines":2,"pitch":150.0,"gauge":60.0,
  "undrilled":[],"fittings":[{"stet_version":2,"spot":{"row":2,"line":0},"own":{"nut_side":"far"},
  "id":0,"home":{"x":75000,"y":42000},"standing":"sure"},{"stet_version":2,"spot":{"row":2,
  "line":1},"own":{"nut_side":"far"},"id":1,"home":{"x":75000,"y":-18000},"standing":"sure"}]},
  {"size":"m20","along":171.0,"across":47.5,"angle":135.0,"rows":3,"lines":1,"pitch":70.0,
  "gauge":70.0,"undrilled":[],"fittings":[]},{"size":"m20","along":517.5,"across":39.0,
  "angle":45.0,"rows":3,"lines":1,"pitch":70.0,"gauge":70.0,"undrilled":[],"fittings":[]},
  {"size":"m16","along":346.0,"across":30.0,"angle":90.0,"rows":3,"lines":1,"pitch":60.0,
  "gauge":70.0,"undrilled":[],"fittings":[]}]},
  {"id":6,"name":"Diagonal D1 far","thickness":8.0,"outline":{"length":340.0,"width":100.0,
  "angle":135.0,"along":200.0,"across":0.0},"section":"angle_left","leg":65.0,
  "patterns":[{"size":"m20","along":45.0,"across":-6.0,"angle":0.0,"rows":3,"lines":1,
  "pitch":70.0,"gauge":70.0,"undrilled":[],"fittings":[]}]},
  {"id":5,"name":"Chord far","thickness":12.0,"outline":{"length":900.0,"width":150.0,"angle":0.0,
  "along":-450.0,"across":0.0},"section":"angle_right","leg":80.0,"patterns":[{"size":"m20",
  "along":225.0,"across":12.0,"angle":0.0,"rows":4,"lines":2,"pitch":150.0,"gauge":60.0,
  "undrilled":[],"fittings":[{"stet_version":2,"spot":{"row":2,"line":0},"own":{"nut_side":"far"},
  "id":0,"home":{"x":75000,"y":42000},"standing":"sure"},{"stet_version":2,"spot":{"row":2,
  "line":1},"own":{"nut_side":"far"},"id":1,"home":{"x":75000,"y":-18000},"standing":"sure"}]}]}],
  "obstructions":[{"id":9,"name":"Tie beam flange","outline":{"length":110.0,"width":190.0,
  "angle":0.0,"along":20.0,"across":0.0},"side":"near","gap":110.0,"depth":14.0}]}
  `

type Source = browser | own_file | job_file

// Opens a released joint from what an earlier page left in the browser, or from one of its files.
fn open_released(source: Source, joint: Str, mark: Str) -> BrowserTab {
  if source == :browser {
    return open_saved(
      filled(
        `{"name":"","shop":SHOP,"folders":[{"id":1,"joint":JOINT,"releases":RELEASES,"count":1}],"last_opened":1,"next_id":2}`,
        joint: joint,
      )
    )
  }

  tab = other_desk()
  if source == :own_file {
    open_text(tab, filled(`{"bolted_joint":{"joint":JOINT,"releases":RELEASES}}`, joint: joint))
  } else {
    open_text(
      tab,
      filled(
        `{"job":{"name":"","shop":SHOP,"joints":[{"joint":JOINT,"releases":RELEASES,"count":1}]}}`,
        joint: joint,
      ),
    )
    tab.click("Open")
    tab.click("Open {mark}")
  }

  tab
}

test "an N4 that was released before there was a tick keeps its stamp and its four lengths" {
  tab = open_released(each(Source.browser, :own_file, :job_file), earlier_n4, "N4")
  expect tab.is_visible("See Rev 1") and not is_ticked(tab)
  expect tab.texts(css(".checks .bolts li"))
    == ["M16 × 45 3 bolts", "M20 × 50 3 bolts", "M20 × 55 3 bolts", "M20 × 65 8 bolts"]
}

// A lap of one bolt, from a page that kept the washers of a second after its row was removed.
const lap_with_leftovers = `
  {"mark":"L1","title":"","grade":"g8_8","has_one_length":false,
  "fitting":{"nut_side":"near","head_washers":0,"nut_washers":1},"obstructions":[],"plates":[
  {"id":1,"name":"Strap","thickness":10.0,"section":"flat","leg":80.0,
    "outline":{"length":400.0,"width":100.0,"angle":0.0,"along":60.0,"across":0.0},
    "patterns":[{"size":"m20","along":40.0,"across":0.0,"angle":0.0,"rows":1,"lines":1,
      "pitch":70.0,"gauge":70.0,"undrilled":[],"fittings":[
      {"stet_version":2,"spot":{"row":1,"line":0},"own":{"washers":{"head":2,"nut":1}},"id":0,
      "home":{"x":170000,"y":0},"standing":"sure"}]}]},
  {"id":0,"name":"Gusset","thickness":12.0,"section":"flat","leg":80.0,
    "outline":{"length":300.0,"width":200.0,"angle":0.0,"along":0.0,"across":0.0},
    "patterns":[{"size":"m20","along":100.0,"across":0.0,"angle":0.0,"rows":1,"lines":1,
      "pitch":70.0,"gauge":70.0,"undrilled":[],"fittings":[
      {"stet_version":2,"spot":{"row":1,"line":0},"own":{"washers":{"head":2,"nut":1}},"id":0,
      "home":{"x":170000,"y":0},"standing":"aside"}]}]}]}
  `

test "a joint that was saved with a removed bolt's washers keeps its stamp, and not the washers" {
  tab = open_released(each(Source.browser, :own_file, :job_file), lap_with_leftovers, "L1")
  expect tab.is_visible("See Rev 1")

  // The very first edit may be the one that drills the hole.
  edits: List<(Str, Str)> = [("Row pitch", "140"), ("Rows", "2")]
  for (field, text) in if each(false, true) { edits.reversed() } else { edits } {
    set_on_both(tab, field, text)
  }

  tab.click("Go to release")
  expect rows(tab, "Bolt schedule")
    == ["B1–B2 | 2 | M20 × 50 | Strap (10) + Gusset (12) | 22 | 0 | 1 | Near side"]
}
