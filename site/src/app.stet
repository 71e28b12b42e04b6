import icons { Icon }
import widgets/shortcuts
import widgets/toasts
import widgets/tooltips
import ./brand_field
import ./brief
import ./brief_pane { BriefPane }
import ./fixed_colors
import ./library_pane { LibraryPane }
import ./presses
import ./preview_pane { PreviewPane }
import ./studio

// The project only changes in these ways. The first is proved to keep the brand color and the fixed
// colors, and the second to keep the brand color. Only their own fields can set those.
claim never uses Storage.set except [
  studio.step_keeping_brand_and_fixed,
  studio.step_keeping_brand,
  studio.step_back,
  studio.step_forward,
  studio.set_brand,
  studio.drag_brand,
  studio.set_css_format,
]

claim never uses brief.Brief.set_brand except [brand_field.BrandField]
claim never uses studio.step_keeping_brand except [fixed_colors.FixedColors]

// A narrow window shows one of these at a time.
table Pane | label: Str {
  brief    | "Your page"
  library  | "Palettes"
  preview  | "Preview"
}

type Shortcut = undo | redo

const commands: List<shortcuts.Command<Shortcut>> = [
  shortcuts.Command { id: :undo, label: "Undo", keys: "mod+z" },
  shortcuts.Command { id: :redo, label: "Redo", keys: "mod+shift+z" },
]

view Page() {
  var listener = shortcuts.Listener()
  var pane = Pane.library

  // The verdict is at the top, and a near miss mustn't be taken for a palette that works as it is.
  fn show_preview() {
    @pane = :preview
    Window.scroll("preview", 0, 0)
  }

  fn press(key: KeyEvent) {
    shortcut = @listener.press(key, commands) else return
    match shortcut {
      :undo => studio.step_back()
      :redo => studio.step_forward()
    }
  }

  <div class="app" on.mount={presses.listen()} on.keydown={press(event)}>
    <Masthead/>
    if studio.is_unreadable {
      <p class="alert warning" role="alert">
        "Your saved work couldn't be read, so this is a fresh project."
      </p>
    }
    <main class="showing-{@pane.name}">
      <section class="brief-pane" aria-label="Your page"><BriefPane/></section>
      <section class="library-pane" aria-label="Palettes">
        <LibraryPane on.choose={show_preview()}/>
      </section>
      <section id="preview" class="preview-pane" aria-label="Preview">
        <PreviewPane entry={studio.shown}/>
      </section>
    </main>
    <nav aria-label="Panes">
      for choice in Pane.all {
        <button
          class="ghost"
          aria-label="Show {choice.label}"
          aria-pressed={@pane == choice}
          on.click={@pane = choice}
        >
          {choice.label}
        </button>
      }
    </nav>
    <toasts.ToastList/>
    <tooltips.Tooltips/>
  </div>
}

view Masthead() {
  <header class="masthead">
    <span class="logo" aria-hidden="true">"Aa"</span>
    <hgroup>
      <h1>"Palettes That Stay Readable"</h1>
      <p>"Fix the brand color, mark what sits on what, and see which palettes hold up."</p>
    </hgroup>
    <button
      class="ghost icon"
      aria-label="Undo"
      data-tip="Undo"
      disabled={not studio.can_undo}
      on.click={studio.step_back()}
    >
      <Icon name={icons.undo_2}/>
    </button>
    <button
      class="ghost icon"
      aria-label="Redo"
      data-tip="Redo"
      disabled={not studio.can_redo}
      on.click={studio.step_forward()}
    >
      <Icon name={icons.redo_2}/>
    </button>
  </header>
}
