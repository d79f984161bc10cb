import test_tabs { BrowserTab, css, open_tab }
import ../helpers { issues, open_cleared }

with test_tabs

// Takes hold of the tie beam's flange, and moves it up the drawing by 200 mm without letting go.
fn lift_flange() -> BrowserTab {
  tab = open_tab("/")
  tab.resize(1400, 900)
  tab.click("Edit Tie beam flange")
  flange = tab.bounding_box(css(".plan .block polygon"))
  handle = tab.bounding_box(css(".handle circle"))
  board = tab.bounding_box(css(".board"))
  x = handle.x + handle.width / 2.0 - board.x
  y = handle.y + handle.height / 2.0 - board.y
  tab.point_at(css(".board"), x, y)
  tab.pointer_down()
  tab.point_at(css(".board"), x, y - 20.0)
  tab.point_at(css(".board"), x, y - flange.height * 200.0 / 190.0)
  tab
}

test "the checks follow a drag, and its drop is one step to undo" {
  tab = lift_flange()
  expect tab.value("Offset across") == "200"
  expect not tab.texts(css(".issue .marks")).has("B4–B5")
  tab.pointer_up()
  expect (tab.value("Offset along"), tab.value("Offset across")) == ("20", "200")
  tab.click("Undo")
  expect tab.value("Offset across") == "0" and tab.is_disabled("Undo")
}

test "Escape puts a dragged part back" {
  tab = lift_flange()
  tab.press("escape")
  tab.pointer_up()
  expect tab.value("Offset across") == "0" and tab.is_disabled("Undo")
}

test "a drag that's cut short by a change of screen leaves the joint as it was" {
  tab = lift_flange()
  tab.press_in("Joint", "right")
  tab.pointer_up()
  tab.click("Joint")
  expect tab.value("Offset across") == "0" and issues(tab).size == 3
}

type Pointer = mouse | finger

// Takes hold of the selected part, and moves it to the left by this many pixels without letting go.
fn pull(tab: BrowserTab, pointer: Pointer, pixels: F64) {
  (handle, board) = (tab.bounding_box(css(".handle circle")), tab.bounding_box(css(".board")))
  x = handle.x + handle.width / 2.0 - board.x
  y = handle.y + handle.height / 2.0 - board.y
  if pointer == :mouse {
    tab.point_at(css(".board"), x, y)
    tab.pointer_down()
  } else {
    tab.finger_down(css(".board"), x, y)
  }

  for left in [30.0, pixels] {
    if pointer == :mouse {
      tab.point_at(css(".board"), x - left, y)
    } else {
      tab.finger_move(css(".board"), x - left, y)
    }
  }
}

// Types 250 as the length of N4's flange, and moves it 10 mm to the left without letting go.
fn type_and_pull_flange() -> BrowserTab {
  tab = open_cleared()
  tab.resize(1400, 900)
  tab.click("Edit Tie beam flange")
  tab.type("Length", "250")
  pull(tab, :mouse, tab.bounding_box(css(".plan .block polygon")).width * 10.0 / 110.0)
  tab
}

fn length_and_offset(tab: BrowserTab) -> Text {
  "{tab.value("Length")} at {tab.value("Offset along")}"
}

test "a length that's typed just before a drag is entered, and is a step of its own to undo" {
  tab = type_and_pull_flange()
  tab.pointer_up()
  expect length_and_offset(tab) == "250 at 10"
  expect issues(tab) == ["Wrench can't reach"] and tab.texts(css(".issue .marks")) == ["B7–B8"]
  for expected in ["250 at 20", "110 at 20"] {
    tab.click("Undo")
    expect length_and_offset(tab) == expected
  }
}

test "Escape ends the drag, and keeps the length that was typed" {
  tab = type_and_pull_flange()
  tab.press("escape")
  tab.pointer_up()
  expect length_and_offset(tab) == "250 at 20"
}
