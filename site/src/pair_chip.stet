// Shows whether one role sits on another, and opens a panel in which to set the target.
import icons { Icon }
import widgets/menus
import ./brief { Brief, Pair }
import ./contrast { Target, parse_target }
import ./one_decimal { tenths_text }
import ./studio
import ./text_field { TextField, typing }

table Preset | target: Target | use: Str {
  distinct   | 11             | "Surfaces, just told apart"
  large      | 30             | "Large text, icons and buttons"
  aa         | 45             | "Text, at WCAG AA"
  aaa        | 70             | "Text, at WCAG AAA"
}

pub view PairChip(brief: Brief, front: Size, back: Size) {
  live marked = brief.target(front, back)
  live name = "{brief.roles[front].name} on {brief.roles[back].name}"
  live status = @marked.map(target => tenths_text(target)) else "not marked"

  fn mark(target: Target) {
    studio.change(it => it.brief.mark(Pair { front, back, target }))
    menus.close_popover()
  }

  fn unmark() {
    studio.change(it => it.brief.unmark(front, back))
    menus.close_popover()
  }

  <menus.Popover
    class="pair"
    class.marked={@marked is not none}
    aria-label="{@name}, {@status}"
    popup_label={@name}
  >
    view label() {
      if @marked is none { <Icon name={icons.plus}/> }
      {brief.roles[back].name}
      if @marked is not none { <strong>{@status}</strong> }
    }
    <div class="targets">
      <PanelTitle name={@name}/>
      <p class="hint">"The least contrast that it needs"</p>
      for preset in Preset.all {
        <button
          class="ghost"
          autofocus={preset == :aa}
          aria-pressed={@marked == preset.target}
          on.click={mark(preset.target)}
        >
          <strong>"{tenths_text(preset.target)}:1"</strong>
          " {preset.use}"
        </button>
      }
      <OtherTarget on.choose={mark(value)}/>
      if @marked is not none {
        <button class="ghost" on.click={unmark()}><Icon name={icons.x}/>"Unmark this pair"</button>
      }
    </div>
  </menus.Popover>
}

// Undo or another tab can move another pair into this one's place, and then the panel closes.
view PanelTitle(name: Str) {
  var opened_for: Text = name

  task close {
    run while name != @opened_for

    menus.close_popover()
  }

  <h3>{name}</h3>
}

view OtherTarget(on.choose: Target) {
  live typed = typing("")
  var is_refused = false

  <form
    on.submit={
      if parse_target(@typed.text) is some(target) { on.choose(target) } else { @is_refused = true }
    }
  >
    <TextField
      aria-label="Another ratio"
      placeholder="Another ratio"
      inputmode="decimal"
      typed={@typed}
      is_in_popup={true}
      on.input={@is_refused = false}
    />
    <button>"Set"</button>
  </form>
  if @is_refused {
    <p class="hint mistake" role="alert">"Use 1 to 21, with at most one decimal."</p>
  }
}
