import test_tabs { BrowserTab, css }
import ../helpers { open_cleared, rows }

with test_tabs

// Ends with the figure that the field had when it was clicked.
fn type_step_and_type_back(tab: BrowserTab, field: Str, typed: Str) {
  first = tab.value(field)
  tab.click(field)
  tab.type(field, typed)
  tab.press("up")
  tab.type(field, first)
}

test "a thickness that's typed back after an arrow key is the one on the papers" {
  tab = open_cleared()
  type_step_and_type_back(tab, "Thickness", "7")
  match each("enter", "tab", "click") {
    "enter" => for key in ["enter", "tab"] { tab.press(key) }
    "tab" => tab.press("tab")
    else => tab.click(css(".checks h2"))
  }

  expect tab.value("Thickness") == "12"
  tab.click("Release sheet")
  chord = "M20 × 65 | Chord near (12) + Gusset (12) + Chord far (12) | 36 | 0 | 1"
  expect rows(tab, "Bolt schedule")[..2]
    == ["B1–B4, B7–B8 | 6 | {chord} | Near side", "B5–B6 | 2 | {chord} | Far side"]
}

test "a figure that's typed back in the shop's tables is the one that's saved" {
  tab = open_cleared()
  tab.click("Shop tables")
  type_step_and_type_back(tab, "Socket diameter, M20", "39")
  tab.press("enter")
  tab.reload()
  tab.click("Shop tables")
  expect tab.value("Socket diameter, M20") == "54"
}
