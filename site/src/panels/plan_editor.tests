import test_tabs { BrowserTab, css, open_tab }
import ../helpers { issues }

with test_tabs

// Takes hold of the tie beam's flange, and moves it up the drawing by 200 mm without letting go.
fn lift_flange() -> BrowserTab {
  tab = open_tab("/")
  tab.resize(1400, 900)
  tab.click("Edit Tie beam flange")
  flange = tab.bounding_box(css(".plan .block polygon"))
  handle = tab.bounding_box(css(".handle circle"))
  board = tab.bounding_box(css(".board"))
  x = handle.x + handle.width / 2.0 - board.x
  y = handle.y + handle.height / 2.0 - board.y
  tab.point_at(css(".board"), x, y)
  tab.pointer_down()
  tab.point_at(css(".board"), x, y - 20.0)
  tab.point_at(css(".board"), x, y - flange.height * 200.0 / 190.0)
  tab
}

test "the checks follow a drag, and its drop is one step to undo" {
  tab = lift_flange()
  expect tab.value("Offset across") == "200"
  expect not tab.texts(css(".issue .marks")).has("B4–B5")
  tab.pointer_up()
  expect (tab.value("Offset along"), tab.value("Offset across")) == ("20", "200")
  tab.click("Undo")
  expect tab.value("Offset across") == "0" and tab.is_disabled("Undo")
}

test "Escape puts a dragged part back" {
  tab = lift_flange()
  tab.press("escape")
  tab.pointer_up()
  expect tab.value("Offset across") == "0" and tab.is_disabled("Undo")
}

test "a drag that's cut short by a change of screen leaves the joint as it was" {
  tab = lift_flange()
  tab.press_in("Joint", "right")
  tab.pointer_up()
  tab.click("Joint")
  expect tab.value("Offset across") == "0" and issues(tab).size == 3
}
