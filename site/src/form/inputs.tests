import test_tabs { BrowserTab, css, open_tab }
import ../helpers { enter, open_cleared, open_joint, rows }
import ../rules/samples { wide_lap }

with test_tabs

// Ends with the figure that the field had when it was clicked.
fn type_step_and_type_back(tab: BrowserTab, field: Str, typed: Str) {
  first = tab.value(field)
  tab.click(field)
  tab.type(field, typed)
  tab.press("up")
  tab.type(field, first)
}

test "a thickness that's typed back after an arrow key is the one on the papers" {
  tab = open_cleared()
  type_step_and_type_back(tab, "Thickness", "7")
  match each("enter", "tab", "click") {
    "enter" => for key in ["enter", "tab"] { tab.press(key) }
    "tab" => tab.press("tab")
    else => tab.click(css(".checks h2"))
  }

  expect tab.value("Thickness") == "12"
  tab.click("Release sheet")
  chord = "M20 × 65 | Chord near (12) + Gusset (12) + Chord far (12) | 36 | 0 | 1"
  expect rows(tab, "Bolt schedule")[..2]
    == ["B1–B4, B7–B8 | 6 | {chord} | Near side", "B5–B6 | 2 | {chord} | Far side"]
}

test "a figure that's typed back in the shop's tables is the one that's saved" {
  tab = open_cleared()
  tab.click("Shop tables")
  type_step_and_type_back(tab, "Socket diameter, M20", "39")
  tab.press("enter")
  tab.reload()
  tab.click("Shop tables")
  expect tab.value("Socket diameter, M20") == "54"
}

test "a count and the spares take a whole number however it's written, and no arrow keys" {
  (field, largest) = each((Field.count, "999"), (Field.spares, "100"))
  tab = open_joint(wide_lap())
  tab.click(field.screen)
  for (typed, shown) in [
    (largest, largest),
    ("0", "0"),
    (" 7 ", "7"),
    ("012", "12"),
    ("-1", "12"),
    ("7.0", "12"),
    ("7%", "12"),
  ] {
    enter(tab, field.label, typed)
    expect tab.value(field.label) == shown
  }

  tab.press_in(field.label, "up")
  expect tab.value(field.label) == "12"
  expect tab.has_text(css(".toasts"), "a whole number from 0 to {largest}.")
}

// Each way that a field is made. Only a measure takes the arrow keys.
table Field | screen: Str   | label: Str             | is_measure: Bool {
  thickness | "Joint"       | "Thickness"            | true
  turned    | "Joint"       | "Turned"               | true
  name      | "Joint"       | "Name"                 | false
  socket    | "Shop tables" | "Socket diameter, M20" | true
  stock     | "Shop tables" | "M20 lengths in stock" | false
  spares    | "Shop tables" | "Spares"               | false
  count     | "Job"         | "Count of T1"          | false
}

// With so few figures, one is often typed that the field has had before.
type Figure = Int where 20 <= it <= 22
type Stroke = figure(Figure) | nonsense | up | down | enter
type Ending = enter | shift_enter | tab | click

test "however a figure got into a field, it's shown and saved once it's entered, or else refused" (
  field: Field,
  strokes: [Stroke; 5],
  ending: Ending,
) {
  set_time_limit(120s)
  tab = open_joint(wide_lap())
  tab.click(field.screen)
  enter(tab, field.label, "21")

  // `typed` is none while the field has something that can't be used.
  var entered = 21, typed: Int? = 21
  for stroke in strokes {
    match stroke {
      :figure(number) => {
        tab.type(field.label, "{number}")
        typed = number
      }
      :nonsense => {
        tab.type(field.label, "x".repeat(61))
        typed = none
      }
      :up | :down => if field.is_measure {
        tab.press(if stroke == :up { "up" } else { "down" })
        entered = (typed else entered) + if stroke == :up { 1 } else { -1 }
        typed = entered
      }
      :enter => {
        tab.press("enter")
        entered = typed else entered
        typed = entered
      }
    }
  }

  match ending {
    :enter => tab.press("enter")
    :shift_enter => tab.press("shift+enter")
    :tab => tab.press("tab")
    :click => tab.click(css("h1"))
  }

  if typed is none { expect tab.has_text(css(".toasts"), "Not changed.") }
  expect tab.value(field.label) == "{typed else entered}"

  // A second tab shows what's saved, and doesn't make the first leave its field.
  other = open_tab("/")
  other.click(field.screen)
  expect other.value(field.label) == "{typed else entered}"
}
