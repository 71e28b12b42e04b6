// Shows what a role is locked to, and changes that. Without fixed colors there's nothing to choose
// from, so it's a switch.
import icons { Icon }
import widgets/menus
import ./brief { Brief, Lock }
import ./color { Color }
import ./studio

pub view LockButton(brief: Brief, position: Size) {
  fn set_lock(lock: Lock) { studio.change(it => it.brief.set_lock(position, lock)) }

  role = brief.roles[position]
  is_locked = role.lock != :unlocked

  if brief.fixed.is_empty() {
    <button
      class="lock ghost small"
      class.locked={is_locked}
      aria-label="Lock {role.name} to the brand color"
      aria-pressed={is_locked}
      data-tip={if is_locked { "Unlock" } else { "Lock to the brand color" }}
      on.click={set_lock(if is_locked { :unlocked } else { :brand })}
    >
      <Status lock={role.lock} brand={brief.brand}/>
    </button>
  } else {
    <menus.Menu
      class="lock ghost small"
      class.locked={is_locked}
      aria-label="Lock of {role.name}, {describe(role.lock)}"
      data-tip="Lock to a color"
    >
      view label() { <Status lock={role.lock} brand={brief.brand}/> }
      for at, lock in [Lock.unlocked, Lock.brand] + brief.fixed.map(color => Lock.fixed(color))
          key at {
        <menus.RadioItem checked={role.lock == lock} on.click={set_lock(lock)}>
          match lock {
            :unlocked => <Icon name={icons.lock_open}/>
            :brand => <Dot color={brief.brand}/>
            :fixed(color) => <Dot color={color}/>
          }
          {describe(lock)}
        </menus.RadioItem>
      }
    </menus.Menu>
  }
}

fn describe(lock: Lock) -> Text {
  match lock {
    :unlocked => "Unlocked"
    :brand => "Brand color"
    :fixed(color) => color.hex()
  }
}

view Status(lock: Lock, brand: Color) {
  match lock {
    :unlocked => {}
    :brand => { <Dot color={brand}/>"Brand" }
    :fixed(color) => {
      <Dot color={color}/><span class="code">{color.hex()}</span>
    }
  }
  <Icon name={if lock == :unlocked { icons.lock_open } else { icons.lock }}/>
}

view Dot(color: Color) {
  <span class="dot" style.background-color="{color.css()}"></span>
}
