// A click or a tap that comes straight after typing, without Enter.
import test_tabs { BrowserTab, css, open_blank_tab, role, wait }

with test_tabs

type Pointer = mouse | finger

fn open_for(pointer: Pointer) -> BrowserTab {
  tab = open_blank_tab()
  if pointer == :finger { tab.add_touch_screen() }
  tab.resize(1400, 1300)
  tab.visit("/")
  tab
}

// A hand takes long enough for the page to be drawn again between the press and the release.
fn press_on(tab: BrowserTab, target: Str, pointer: Pointer = :mouse) {
  if pointer == :finger { return tab.tap(target) }
  tab.hover(target)
  tab.pointer_down()
  wait(80ms)
  tab.pointer_up()
}

test "a role's lock takes the first click after the role is named" {
  set_time_limit(120s)
  pointer = each(Pointer.mouse, Pointer.finger)
  tab = open_for(pointer)
  tab.type("Name of Heading", "Logo")
  press_on(tab, "Lock Heading to the brand color", pointer: pointer)
  expect tab.attribute("Lock Logo to the brand color", "aria-pressed") == "true"
}

test "Tab goes from a new name to its lock" {
  tab = open_for(:mouse)
  tab.type("Name of Heading", "Logo")
  tab.press("tab")
  tab.press("space")
  expect tab.attribute("Lock Logo to the brand color", "aria-pressed") == "true"
}

test "a lock's menu opens at the first click after the role is named" {
  set_time_limit(120s)
  pointer = each(Pointer.mouse, Pointer.finger)
  tab = open_for(pointer)
  tab.click("Add White")
  tab.type("Name of Heading", "Logo")
  press_on(tab, "Lock of Heading, Unlocked", pointer: pointer)
  tab.click(role(:menuitemradio, "#ffffff"))
  expect tab.is_visible("Lock of Logo, #ffffff")
}
