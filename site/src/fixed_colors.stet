// The fixed colors, to add, change and remove.
import icons { Icon }
import ./brief { Refusal, max_fixed }
import ./code_check { Hint, code_check }
import ./color { Color }
import ./studio
import ./text_field { EntryField, TextField, typing }

table Basic | label: Str | hex: Literal {
  white     | "White"    | "#ffffff"
  black     | "Black"    | "#000000"
}

pub view FixedColors() {
  live typed = typing("")
  live fixed = studio.brief.fixed
  live check = code_check(@fixed)

  // Returns whether the color is now fixed.
  fn add(text: Str) -> ignorable Bool {
    color = @check.parse(text) else return false
    refusal = studio.change_fixed_colors(it => it.add_fixed(color)) else return false
    if refusal is some(why) { @check.refuse(reason(why, color)) }
    refusal is none
  }

  fn replace(at: Size, text: Str) {
    color = @check.parse(text) else return
    refusal = studio.change_fixed_colors(it => it.replace_fixed(at, color)) else return
    if refusal is some(why) { @check.refuse(reason(why, color)) }
  }

  // The next color moves under the pointer, where a double click would remove it too.
  fn remove(at: Size, click: PointerEvent) {
    if click.click_count > 1 { return }
    @check.clear()
    studio.change_fixed_colors(it => it.remove_fixed(at))
  }

  <header>
    <h3>"Fixed colors"</h3>
    for basic in Basic.all {
      <button class="small" aria-label="Add {basic.label}" on.click={add(basic.hex)}>
        <span class="dot" style.background-color={basic.hex}></span>{basic.label}
      </button>
    }
  </header>
  <form on.submit={if add(@typed.text) { @typed.clear() }}>
    <TextField
      class="hex-code"
      aria-label="New fixed color"
      placeholder="Another hex code"
      spellcheck="false"
      typed={@typed}
    />
    <button aria-label="Add the fixed color" disabled={@typed.text.is_blank()}>"Add"</button>
  </form>
  if not @fixed.is_empty() {
    <ul class="fixed">
      for at, color in @fixed key at {
        <li>
          <span class="swatch" style.background-color="{color.css()}"></span>
          <EntryField
            class="hex-code"
            aria-label="Fixed color {at + 1}"
            spellcheck="false"
            entered={color.hex()}
            on.enter={replace(at, value)}
          />
          <button
            class="ghost small icon"
            aria-label="Remove {color.hex()}"
            on.click={remove(at, event)}
          >
            <Icon name={icons.x}/>
          </button>
        </li>
      }
    </ul>
  }
  <Hint check={@check}>"Up to {max_fixed}. Roles borrow them only where they must."</Hint>
}

fn reason(refusal: Refusal, color: Color) -> Text {
  match refusal {
    :repeated => "{color.hex()} is already a fixed color."
    :full => "You can have up to {max_fixed} fixed colors, so remove one first."
  }
}
