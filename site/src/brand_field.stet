// The brand color, to pick or to type.
import ./color { Color }
import ./studio
import ./text_field { EntryField }

pub view BrandField() {
  // What was last turned down, and the color that was kept. The message goes when that changes.
  var refused: (Text, Color)? = none
  live brand = studio.brief.brand

  fn enter(text: Str) {
    color = Color.parse(text) else {
      @refused = (text.first_bytes(20), @brand)
      return
    }

    @refused = none
    studio.set_brand(color)
  }

  <h3>"Brand color"</h3>
  <div class="fields">
    <input
      type="color"
      aria-label="Pick the brand color"
      value={@brand.hex()}
      on.input={studio.drag_brand(Color.parse(value) else return)}
    />
    <EntryField
      class="hex-code"
      aria-label="Brand color"
      spellcheck="false"
      entered={@brand.hex()}
      on.enter={enter(value)}
    />
  </div>
  if @refused is some((text, kept)) and kept == @brand {
    <p class="hint mistake" role="alert">
      "“{text}” isn't a hex code, so it's still {kept.hex()}."
    </p>
  } else {
    <p class="hint">"It joins every palette, and is never altered."</p>
  }
}
