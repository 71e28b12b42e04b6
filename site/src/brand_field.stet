// The brand color, to pick or to type.
import ./code_check { Hint, code_check }
import ./color { Color }
import ./studio
import ./text_field { EntryField }

pub view BrandField() {
  live brand = studio.brief.brand
  live check = code_check([@brand])

  fn enter(text: Str) {
    color = @check.parse(text, consequence: ", so it's still {@brand.hex()}") else return
    studio.set_brand(color)
  }

  <h3>"Brand color"</h3>
  <div class="fields">
    <input
      type="color"
      aria-label="Pick the brand color"
      value={@brand.hex()}
      on.input={studio.drag_brand(Color.parse(value) else return)}
    />
    <EntryField
      class="hex-code"
      aria-label="Brand color"
      spellcheck="false"
      entered={@brand.hex()}
      on.enter={enter(value)}
    />
  </div>
  <Hint check={@check}>"It joins every palette, and is never altered."</Hint>
}
