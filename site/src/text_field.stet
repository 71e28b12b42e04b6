// Every text field is one of these. A browser has one undo history for all of a page's fields, and
// it reaches back past what's been entered, so each of these keeps its own.
import browser
import extra/undo
import widgets/shortcuts
import ./studio

pub type Direction = back | forward

// What's been typed over `entered`, and isn't yet entered itself.
pub helper typing(entered: Str) {
  var draft: Text? = none
  var history = undo.History<Text?>.new()

  // The browser's name for the latest kind of edit. A run of one kind is one step.
  var run: Text? = none

  pub live text: Text = @draft else entered
  pub live is_pending = @draft is not none

  pub fn clear() {
    @draft = none
    @run = none
    @history.clear()
  }

  pub fn replace(typed: Str, kind: Str) {
    if @run != kind { @history.record(@draft) }
    @draft = typed
    @run = kind
  }

  // Returns false if there's no step to take.
  pub fn step(direction: Direction) -> ignorable Bool {
    @run = none
    match direction {
      :back => @history.undo(edit @draft)
      :forward => @history.redo(edit @draft)
    }
  }
}

// In a dialog or a panel, the undo and redo keys don't reach the project behind it.
pub view TextField(typed: typing, is_in_popup: Bool = false, ...input) {
  fn hear(text: Str, handle: EventHandle) {
    match browser.event_of(handle)?.as<InputEvent>()?.input_type else "" {
      // The browser's own menus send these, with text that may be long out of date.
      "historyUndo" => typed.step(:back)
      "historyRedo" => typed.step(:forward)
      kind => typed.replace(text, kind)
    }
  }

  fn press(key: KeyEvent) {
    direction = direction_of(key) else return
    key.prevent_default()
    if typed.step(direction) or typed.is_pending or is_in_popup { return }
    typed.clear()
    if direction == :back { studio.step_back() } else { studio.step_forward() }
  }

  <input
    autocomplete="off"
    value={typed.text}
    on.input={hear(value, event.handle)}
    on.keydown={press(event)}
    ...
  />
}

fn direction_of(key: KeyEvent) -> Direction? {
  match try shortcuts.keys_of(key) {
    "mod+z" => :back
    "mod+shift+z" => :forward
    "mod+y" if key.ctrl => :forward
    else => none
  }
}

// Shows a part of the project, and enters what's typed over it at Enter or when the focus leaves.
pub view EntryField(entered: Str, on.enter: Text, ...input) {
  live typed = typing(entered)

  fn finish() {
    text = copy @typed.text
    is_changed = text != entered
    @typed.clear()
    if is_changed { on.enter(text) }
  }

  // The browser reports no change for text that a redo has put back. presses.stet looks for
  // `data-pending`, to tell whether a press elsewhere would enter something.
  <TextField
    typed={@typed}
    data-pending={if @typed.is_pending { "" }}
    on.change={finish()}
    on.keydown.enter={finish()}
    on.blur={finish()}
    ...
  />
}
