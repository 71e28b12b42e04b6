// A palette at a glance: its colors in a strip, and a small sketch of the page in its scheme.
import icons { Icon }
import ./brief { Kind }
import ./color { Color }
import ./layout
import ./scheme { Scheme }

pub view Strip(colors: [Color]) {
  <span class="strip" aria-hidden="true">
    for at, color in colors key at { <span style.background-color="{color.css()}"></span> }
  </span>
}

pub view Thumbnail(scheme: Scheme) {
  <span
    class="thumbnail"
    aria-hidden="true"
    data-role={0}
    style.background-color="{scheme.colors[0].css()}"
  >
    <span class="sketch"><Sketch scheme={scheme} surface={0}/></span>
    if first_on(scheme, 0, :card) is some(card) {
      <span
        class="sketch inset"
        data-role={card}
        style.background-color="{scheme.colors[card].css()}"
      >
        <Sketch scheme={scheme} surface={card}/>
      </span>
    }
  </span>
}

view Sketch(scheme: Scheme, surface: Size) {
  is_page = surface == 0

  if not is_page and first_on(scheme, surface, :icon) is some(role) {
    <span data-role={role} style.color="{scheme.colors[role].css()}">
      <Icon name={icons.amphora}/>
    </span>
  }
  if is_page and first_on(scheme, surface, :heading) is some(role) {
    <span class="title" data-role={role} style.color="{scheme.colors[role].css()}">
      "Slow pots"
    </span>
  }
  if first_on(scheme, surface, :text) is some(role) {
    <span data-role={role} style.color="{scheme.colors[role].css()}">
      if is_page { "Thrown by hand" } else { "Vases" }
    </span>
  }
  if is_page and first_on(scheme, surface, :button) is some(button) {
    <span class="pill" data-role={button} style.background-color="{scheme.colors[button].css()}">
      if first_on(scheme, button, :text) is some(role) {
        <span data-role={role} style.color="{scheme.colors[role].css()}">"Shop"</span>
      }
    </span>
  } else if first_on(scheme, surface, :link) is some(role) {
    <u data-role={role} style.color="{scheme.colors[role].css()}">"See all"</u>
  }
}

fn first_on(scheme: Scheme, surface: Size, kind: Kind) -> Size? {
  layout.placed_on(scheme.brief, surface, kind).first()
}
