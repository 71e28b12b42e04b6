// A press on a button takes the focus from a field, which enters what's typed there. That can move
// or replace the button before it's released, so the field keeps the focus until the click.
import browser

// The button that's being pressed while a field has something to enter.
var pressed: Element? = none

// This listens for as long as the element that's being mounted lasts.
pub fn listen() {
  document.on_mousedown(press => hold(press), capture: true)

  // Most buttons should find the entry made. One with `data-as-pressed` stands for something that
  // the entry may replace, so its handler runs first, and awaits `entry`.
  document.on_click(
    _ => if not (@pressed?.has_attribute("data-as-pressed") else false) { release() },
    capture: true,
  )

  document.on_click(_ => release())
}

fn hold(press: MouseEvent) {
  @pressed = none
  if press.button != 0 or document.query_selector("[data-pending]:focus") is none { return }
  @pressed = press.target?.as<Element>()?.closest("button, [type=color]") else return
  press.prevent_default()
}

fn release() {
  button = @pressed.take() else return
  button.focus(focus_visible: false, prevent_scroll: true)
}

// Waits until anything that was typed before this click has been entered.
pub fn entry() {
  if @pressed is none { return }
  await until @pressed is none
  await next_draw()
}
