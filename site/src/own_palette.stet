// Lets a designer paste a palette of her own, to be judged with the library's.
import icons { Icon }
import widgets/dialog
import ./library { max_colors, parse_colors }
import ./studio
import ./text_field { TextField, typing }
import ./thumbnail { Strip }

pub view OwnPaletteButton(on.saved) {
  var is_open = false

  <button class="ghost small" on.click={@is_open = true}>
    <Icon name={icons.pipette}/>"Try your own"
  </button>
  if @is_open {
    <Editor on.close={@is_open = false} on.saved={on.saved()}/>
  }
}

view Editor(on.close, on.saved) {
  var codes = studio.own_colors.map(colors => colors.map(color => color.hex()).join(" ")) else ""
  live typed = typing(@codes)
  var is_refused = false
  live parsed = parse_colors(@typed.text)

  fn submit() {
    @is_refused = @parsed is none
    colors = copy (@parsed else return)
    if studio.change(it => it.set_own_colors(colors)) is none { return }
    on.saved()
    on.close()
  }

  fn remove() {
    if studio.change(it => it.remove_own_colors()) is not none { on.close() }
  }

  <dialog.Dialog aria-label="Your own palette" on.close={on.close()}>
    <form on.submit={submit()}>
      <h2>"Your own palette"</h2>
      <label>
        "Hex codes"
        <TextField
          autofocus
          spellcheck="false"
          placeholder="#fdf6e3 #b58900 #268bd2 #073642"
          typed={@typed}
          is_in_popup={true}
        />
      </label>
      if @parsed is some(colors) {
        <Strip colors={colors}/>
      } else {
        <p class="hint" class.mistake={@is_refused} role={if @is_refused { "alert" }}>
          "Give 2 to {max_colors} different hex codes, with spaces, commas or dashes between them."
        </p>
      }
      <footer>
        if studio.own_colors is not none {
          <button type="button" class="ghost" on.click={remove()}>"Remove it"</button>
        }
        <button type="button" on.click={on.close()}>"Cancel"</button>
        <button class="primary">"Judge it"</button>
      </footer>
    </form>
  </dialog.Dialog>
}
