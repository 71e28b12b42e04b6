// Which color each role has, and the others that it could have.
import icons { Icon }
import ./color { Color }
import ./presses { AsPressedButton }
import ./scheme { Scheme, Wish }
import ./studio

pub view Assignment(palette: Str, shown: Scheme) {
  borrowable = scheme.borrowable_colors(shown.brief, shown.palette)

  <div class="about">
    <p class="hint">
      "Pick another color for any role. The rest only move if a target needs them to, or to get a "
      "swap back."
      if not borrowable.is_empty() { " Fixed colors are round." }
    </p>
    <ResetButton palette={palette}/>
  </div>
  <ul>
    for position, role in shown.brief.roles key position {
      <li>
        <span class="name">{role.name}</span>
        <span class="hex">{shown.colors[position].hex()}</span>
        <span class="choices">
          for at, color in scheme.options(shown.brief, shown.palette, position) key (at, color) {
            <Choice
              shown={shown}
              role={position}
              color={color}
              is_borrowable={borrowable.has(color)}
              on.press={studio.swap(palette, Wish { role: position, color })}
            />
          }
          if role.lock != :unlocked {
            <small>
              <Icon name={icons.lock}/>
              if role.lock == :brand { "Brand color" } else { "Fixed color" }
            </small>
          }
        </span>
      </li>
    }
  </ul>
}

pub view ResetButton(palette: Str) {
  <AsPressedButton
    class="ghost small"
    disabled={not studio.has_swaps(palette)}
    on.press={studio.reset_swaps(palette)}
  >
    "Reset"
  </AsPressedButton>
}

view Choice(shown: Scheme, role: Size, color: Color, is_borrowable: Bool, on.press) {
  live wish = Wish { role, color }
  live is_possible = scheme.find_granting(shown.brief, shown.palette, [@wish]) is not none
  live is_current = shown.colors[role] == color

  name = if is_borrowable { "Fixed color {color.hex()}" } else { color.hex() }

  <AsPressedButton
    class="swatch plain"
    class.round={is_borrowable}
    aria-label="{name} for {shown.brief.roles[role].name}"
    aria-pressed={@is_current}
    aria-disabled={not @is_possible}
    data-tip="{name}{if @is_possible { "" } else { " can't meet your targets here" }}"
    style.background-color="{color.css()}"
    on.press={on.press()}
  />
}
