import json
import test_tabs { BrowserTab, css, open_tab }
import ../helpers { issues, open_cleared, open_joint, saved_joint }
import ../rules/drawer { first_drawer }
import ../rules/editing { with_outline }
import ../rules/geometry { Outline }
import ../rules/joint { Joint }
import ../rules/samples { wide_lap }

with test_tabs

type Pointer = mouse | finger

// Takes hold of the selected part, and moves it by this many pixels without letting go. It gets
// there in two moves, since the first may only start the drag.
fn pull(tab: BrowserTab, pointer: Pointer, left: F64 = 0.0, up: F64 = 0.0) {
  (handle, board) = (tab.bounding_box(css(".handle circle")), tab.bounding_box(css(".board")))
  x = handle.x + handle.width / 2.0 - board.x
  y = handle.y + handle.height / 2.0 - board.y
  if pointer == :mouse {
    tab.point_at(css(".board"), x, y)
    tab.pointer_down()
  } else {
    tab.finger_down(css(".board"), x, y)
  }

  for (to_x, to_y) in [(x - 30.0, y), (x - left, y - up)] {
    if pointer == :mouse {
      tab.point_at(css(".board"), to_x, to_y)
    } else {
      tab.finger_move(css(".board"), to_x, to_y)
    }
  }
}

fn let_go(tab: BrowserTab, pointer: Pointer) {
  if pointer == :mouse { tab.pointer_up() } else { tab.finger_up() }
}

// Selects N4's flange, and returns the plan's pixels to a millimetre. The flange is 110 long.
fn select_flange(tab: BrowserTab) -> F64 {
  tab.resize(1400, 900)
  tab.click("Edit Tie beam flange")
  tab.bounding_box(css(".plan .block polygon")).width / 110.0
}

// Moves the flange up the drawing by 200 mm without letting go.
fn lift_flange() -> BrowserTab {
  tab = open_tab("/")
  pull(tab, :mouse, up: 200.0 * select_flange(tab))
  tab
}

test "the checks follow a drag, and its drop is one step to undo" {
  tab = lift_flange()
  expect tab.value("Offset across") == "200"
  expect not tab.texts(css(".issue .marks")).has("B4–B5")
  tab.pointer_up()
  expect (tab.value("Offset along"), tab.value("Offset across")) == ("20", "200")
  tab.click("Undo")
  expect tab.value("Offset across") == "0" and tab.is_disabled("Undo")
}

test "Escape puts a dragged part back" {
  tab = lift_flange()
  tab.press("escape")
  tab.pointer_up()
  expect tab.value("Offset across") == "0" and tab.is_disabled("Undo")
}

test "a drag that's cut short by a change of screen leaves the joint as it was" {
  tab = lift_flange()
  tab.press_in("Joint", "right")
  tab.pointer_up()
  tab.click("Joint")
  expect tab.value("Offset across") == "0" and issues(tab).size == 3
}

// Types 250 as the length of N4's flange, and moves it 10 mm to the left without letting go.
fn type_and_pull_flange() -> BrowserTab {
  tab = open_cleared()
  scale = select_flange(tab)
  tab.type("Length", "250")
  pull(tab, :mouse, left: 10.0 * scale)
  tab
}

fn length_and_offset(tab: BrowserTab) -> Text {
  "{tab.value("Length")} at {tab.value("Offset along")}"
}

test "a length that's typed just before a drag is entered, and is a step of its own to undo" {
  tab = type_and_pull_flange()
  tab.pointer_up()
  expect length_and_offset(tab) == "250 at 10"
  expect issues(tab) == ["Wrench can't reach"] and tab.texts(css(".issue .marks")) == ["B7–B8"]
  for expected in ["250 at 20", "110 at 20"] {
    tab.click("Undo")
    expect length_and_offset(tab) == expected
  }
}

test "Escape ends the drag, and keeps the length that was typed" {
  tab = type_and_pull_flange()
  tab.press("escape")
  tab.pointer_up()
  expect length_and_offset(tab) == "250 at 20"
}

fn open_strap() -> BrowserTab {
  tab = open_joint(wide_lap())
  tab.resize(1400, 900)
  tab.click("Edit Strap")
  tab
}

// The strap is further to the left, and nothing else differs.
fn expect_only_moved(before: Joint, take after: Joint) {
  (was, now) = (before.plates[0].outline, copy after.plates[0].outline)
  expect now.along < was.along
  (after.plates[0].outline.along, after.plates[0].outline.across) = (was.along, was.across)
  expect after == before
}

test "a drag by mouse or finger enters whatever is typed, and then only moves the part" {
  set_time_limit(120s)
  pointer = each(Pointer.mouse, :finger)
  (field, text) = each(
    ("Name", "Tie"),
    ("Thickness", "9"),
    ("Length", "380"),
    ("Width", "120"),
    ("Angle", "5"),
    ("Offset along", "30"),
    ("Offset across", "15"),
    ("Row pitch", "80"),
  )
  tab = open_strap()
  tab.type(field, text)
  pull(tab, pointer, left: 60.0)
  entered = saved_joint(tab)
  let_go(tab, pointer)
  expect_only_moved(entered, saved_joint(tab))
  tab.click("Undo")
  expect tab.value(field) == text and saved_joint(tab) == entered
  tab.click("Undo")
  expect saved_joint(tab) == wide_lap() and tab.is_disabled("Undo")
}

test "a drag enters a figure that's typed back after an arrow key" {
  pointer = each(Pointer.mouse, :finger)
  tab = open_strap()
  tab.type("Width", "7")
  tab.press("up")
  tab.type("Width", "100")
  pull(tab, pointer, left: 60.0)
  let_go(tab, pointer)
  expect_only_moved(wide_lap(), saved_joint(tab))
}

test "a drop keeps what another tab has entered during the drag" {
  tab = open_strap()
  pull(tab, :mouse, left: 60.0)
  var drawer = first_drawer()
  drawer.folders[0].joint =
    with_outline(wide_lap(), 1, Outline { length: 380, width: 120, along: 60 })
  tab.store(:local, "drawer", json.encode(drawer))
  let_go(tab, :mouse)
  expect_only_moved(drawer.folders[0].joint, saved_joint(tab))
}
