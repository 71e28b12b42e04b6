// The list of roles, and what each sits on.
import icons { Icon }
import unicode
import widgets/menus
import widgets/toasts
import ./brief { Brief, Kind, Name, can_sit_on, max_name_length, max_roles }
import ./layout
import ./lock_button { LockButton }
import ./pair_chip { PairChip }
import ./studio
import ./text_field { EntryField }

table icon(kind: Kind) -> icons.Drawing {
  :background => icons.app_window
  :card       => icons.square
  :button     => icons.mouse_pointer_click
  :heading    => icons.heading
  :text       => icons.pilcrow
  :link       => icons.link
  :icon       => icons.shapes
}

pub view RolesEditor(brief: Brief) {
  fn add(kind: Kind) {
    if studio.change(it => it.add_role(kind)) is none { return }
    Window.focus("role-{studio.brief.roles.size - 1}")
  }

  is_full = brief.roles.size == max_roles

  <header>
    <h3>"Roles, and what they sit on"</h3>
    <menus.Menu class="small" disabled={is_full}>
      view label() { <Icon name={icons.plus}/>"Add" }
      for kind in Kind.all {
        <menus.MenuItem on.click={add(kind)}><Icon name={icon(kind)}/>{kind.label}</menus.MenuItem>
      }
    </menus.Menu>
  </header>
  if is_full {
    <p class="hint">"A page can have up to {max_roles} roles."</p>
  }
  if not brief.roles.any(role => role.lock == :brand) {
    <p class="hint">"No role is locked to the brand color, so it may go unused."</p>
  }
  <ul tabindex="-1">
    for position in 0..brief.roles.size { <RoleRow brief={brief} position={position}/> }
  </ul>
}

data Renaming { new_name: Text, key_before: Text }

// A key that changes when another role moves into a row. Roles have no ids, so it's the role's
// name, except that it stays the same when she renames the role in that row.
helper role_key(name: Str) {
  var latest: Renaming? = none

  pub live text: Text = if @latest is some(renaming) and renaming.new_name == name {
    renaming.key_before
  } else {
    name
  }

  pub fn keep_for(new_name: Str) { @latest = Renaming { new_name, key_before: @text } }
}

view RoleRow(brief: Brief, position: Size) {
  live lock_key = role_key(brief.roles[position].name)

  fn rename(typed: Str) {
    name = Name.of(unicode.trim(typed))
      else return toasts.show("A name needs 1 to {max_name_length} characters.", kind: :error)

    is_renamed = studio.change(it => it.brief.rename(position, name)) else return
    if not is_renamed {
      return toasts.show("Another role is called {name}.", kind: :error)
    }

    @lock_key.keep_for(name)
  }

  // The next row moves up under the pointer, where a double click would remove it too.
  fn remove(click: PointerEvent) {
    if click.click_count <= 1 { studio.change(it => it.remove_role(position)) }
  }

  role = brief.roles[position]

  <li>
    <div class="title">
      <span class="kind" role="img" aria-label="Kind: {role.kind.label}">
        <Icon name={icon(role.kind)}/>
      </span>
      <EntryField
        id="role-{position}"
        class="role-name"
        aria-label="Name of {role.name}"
        data-tip="Kind: {role.kind.label}"
        entered={role.name}
        on.enter={rename(value)}
      />
      // A new key replaces the lock. That closes its menu if undo or another tab moves another role
      // here, but after a new name it would lose the click or the Tab that entered that name.
      <LockButton key={@lock_key.text} brief={brief} position={position}/>
      <button
        class="remove ghost small icon"
        aria-label="Remove {role.name}"
        disabled={position == 0}
        on.click={remove(event)}
      >
        <Icon name={icons.x}/>
      </button>
    </div>
    if role.kind != :background {
      <div class="pairs">
        <span>
          if layout.sits_on_nothing(brief, position) { "on nothing" } else { "on" }
        </span>
        for back in 0..brief.roles.size if can_sit_on(brief.roles, position, back) {
          <PairChip brief={brief} front={position} back={back}/>
        }
      </div>
    }
  </li>
}
