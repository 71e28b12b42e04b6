// A press on a button takes the focus from a field, which enters what's typed there. That can move
// or replace the button before it's released, so the field keeps the focus until the click.
import browser

// The button that's being pressed while a field has something to enter.
var pressed: Element? = none

// This listens for as long as the element that's being mounted lasts.
pub fn listen() {
  document.on_mousedown(press => hold(press), capture: true)

  // Most buttons should find the entry made, but an AsPressedButton has to hear its click first.
  document.on_click(
    _ => if not (@pressed?.has_attribute("data-as-pressed") else false) { release() },
    capture: true,
  )

  document.on_click(_ => release())
}

// An EntryField has `data-pending` while it holds text that leaving it would enter.
fn hold(press: MouseEvent) {
  @pressed = none
  if press.button != 0 or document.query_selector("[data-pending]:focus") is none { return }
  @pressed = press.target?.as<Element>()?.closest("button, [type=color]") else return
  press.prevent_default()
}

fn release() {
  button = @pressed.take() else return
  button.focus(focus_visible: false, prevent_scroll: true)
}

// A button for something that the entry may move or replace, such as a tile or a swatch. It takes
// the click as it was drawn, and runs `on.press` once what was typed has been entered.
pub view AsPressedButton(children: view(), on.press, ...button) {
  action press_after_entry() {
    // Every click counts, even one that comes while the last is still waiting.
    overlap if running

    if @pressed is not none {
      await until @pressed is none
      await next_draw()
    }

    // The entry may have removed this button, and a handler is then only run if it's awaited.
    await on.press()
  }

  <button data-as-pressed="" on.click={press_after_entry()} ...>children()</button>
}
