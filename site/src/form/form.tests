import test_tabs { css, open_tab }
import ../helpers { enter, issues, open_cleared }

with test_tabs

test "typing a plate's offset lines its holes up" {
  tab = open_tab("/")
  tab.click("Edit Diagonal D2")
  expect tab.value("Offset along") == "203"
  enter(tab, "Offset along", "201.2")
  expect issues(tab).has("Holes don't line up")
  enter(tab, "Offset along", "200.9")
  expect not issues(tab).has("Holes don't line up")
}

test "each of a plate's fields changes its own measure" {
  tab = open_tab("/")
  tab.click("Edit Vertical V1")
  entries = [
    ("Name", "Post"), ("Thickness", "9.5"), ("Length", "310"), ("Width", "90"), ("Angle", "0"),
    ("Offset along", "20"), ("Offset across", "-5"), ("Leg stands out", "55"),
  ]
  for (label, text) in entries { enter(tab, label, text) }
  tab.reload()
  tab.click("Edit Post")
  for (label, text) in entries { expect tab.value(label) == text }
  expect tab.attribute(css(".steel[data-tint='3'] .flat"), "points")
    == "20.0,50.0 330.0,50.0 330.0,-40.0 20.0,-40.0"
}

test "an entry that can't be used is put back, with the reason" {
  tab = open_tab("/")
  for text in ["0", "", "12.25", "thick"] {
    enter(tab, "Thickness", text)
    expect tab.value("Thickness") == "12"
  }

  expect tab.has_text(
    css(".toasts"),
    "Not changed. Thickness takes 0.1 to 200, to one decimal place.",
  )
  enter(tab, "Name", "x".repeat(61))
  expect tab.value("Name") == "Gusset" and tab.is_disabled("Undo")
}

test "the arrow keys step a measure, within its range" {
  tab = open_tab("/")
  for key in ["up", "shift+down", "shift+down"] { tab.press_in("Thickness", key) }
  expect tab.value("Thickness") == "3"
}

test "an arrow key steps a typed figure, even back to what it was" {
  tab = open_tab("/")
  tab.type("Thickness", "11")
  tab.press("up")
  expect tab.value("Thickness") == "12"
  tab.press("tab")
  expect tab.value("Thickness") == "12" and tab.is_disabled("Undo")
}

test "after any step, the field shows the figure that's checked, and follows Undo" {
  (key, step) = each(("up", 1), ("down", -1), ("shift+up", 10))
  typed = each(2, 11, 12, 13)
  tab = open_tab("/")
  tab.type("Thickness", "{typed}")
  tab.press(key)
  expect tab.value("Thickness") == "{typed + step}"
  expect tab.texts(css(".part .figure"))[4] == "{typed + step} mm"
  tab.press("tab")
  if typed + step != 12 { tab.click("Undo") }
  expect tab.value("Thickness") == "12" and tab.is_disabled("Undo")
}

test "an entry that's left for another part stays with its own" {
  tab = open_tab("/")
  tab.type("Thickness", "15")
  tab.click("Edit Vertical V1")
  expect tab.value("Thickness") == "8"
  expect tab.texts(css(".part .figure"))
    == ["12 mm", "8 mm", "8 mm", "8 mm", "15 mm", "8 mm", "12 mm"]
}

test "an obstruction that's moved out of the wrench's way stops holding the joint" {
  tab = open_tab("/")
  tab.click("Edit Tie beam flange")
  enter(tab, "Stand-off", "171.9")
  expect issues(tab).has("Wrench can't reach")
  enter(tab, "Stand-off", "172")
  expect not issues(tab).has("Wrench can't reach")
}

test "a new plate is selected and checked, and can be removed or undone" {
  tab = open_cleared()
  tab.click("Add a plate")
  expect tab.value("Name") == "Plate 7" and issues(tab).has("Hole missing")
  tab.click("Remove this part")
  expect tab.value("Name") == "Gusset" and issues(tab).is_empty()
  expect not tab.is_visible("Remove this part")
  tab.click("Add an obstruction")
  tab.click("Undo")
  expect tab.value("Name") == "Gusset"
}

test "a twin goes on the far side, and the keys move a plate through the stack" {
  tab = open_cleared()
  tab.click("Edit Vertical V1")
  tab.click("Copy to the other side")
  expect tab.texts(css("li .part .name")).last() == "Vertical V1 twin" and issues(tab).is_empty()
  tab.focus(css(".parts li:first-child button:not(.part)"))
  for key in ["space", "down", "space"] { tab.press(key) }
  expect tab.texts(css("li .part .name"))[..2] == ["Diagonal D1 near", "Chord near"]
}

test "a joint that's full refuses another part" {
  tab = open_tab("/")
  for _ in 0..23 { tab.click("Add an obstruction") }
  expect tab.count(css(".part")) == 30
  expect tab.is_visible("A joint can have 30 parts and 800 holes at most.")
}

test "an obstruction's side, stand-off and depth place it in the section" {
  tab = open_tab("/")
  tab.click("B4–B5")
  tab.click("Edit Tie beam flange")
  tab.type("Side", "Far side")
  for (label, text) in [("Stand-off", "30"), ("Depth", "25"), ("Offset along", "95")] {
    enter(tab, label, text)
  }

  // It starts 20 mm from the bolt's axis, which is at 0 in the section.
  shape = ["x", "width", "y", "height"].map(
    name => tab.attribute(css(".nearby"), name)?.to_float() else 0.0
  )
  expect shape[..2] == [30.0, 25.0] and (shape[2] + shape[3]).round() == -20.0
}

test "a channel has a leg along each side" {
  tab = open_cleared()
  tab.click("Edit Chord near")
  tab.type("Section", "Channel")
  expect tab.count(css(".steel[data-tint='4'] .leg")) == 2
  expect tab.texts(css(".issue p"))
    .has("Chord near's leg is 21 mm from the bolt's axis. The wrench needs 27 mm clear all round.")
}
