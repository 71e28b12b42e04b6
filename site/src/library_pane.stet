// The library, with a tab for each shelf.
import icons { Icon }
import widgets/tabs
import ./own_palette { OwnPaletteButton }
import ./presses { AsPressedButton }
import ./shelves { Entry, Shelf }
import ./studio
import ./taste { Mood }
import ./thumbnail { Strip, Thumbnail }
import ./verdict { max_points }

pub view LibraryPane(on.choose) {
  var shelf = Shelf.readable
  live entries = studio.on_shelf(@shelf)

  fn choose(name: Str) {
    if studio.change(it => it.choose(name)) is not none { on.choose() }
  }

  fn show_own() {
    @shelf = studio.shown.shelf()
    on.choose()
  }

  <header class="pane-title">
    <h2>"Palettes"</h2>
    <OwnPaletteButton on.saved={show_own()}/>
    <div class="segmented" role="group" aria-label="Preferred page">
      for mood in Mood.all {
        <button
          class="small"
          aria-label="Prefer {mood.name}"
          data-tip="Use a {mood.name} page wherever your targets allow one"
          aria-pressed={studio.mood == mood}
          on.click={studio.change(it => it.prefer(mood))}
        >
          <Icon name={if mood == :light { icons.sun } else { icons.moon }}/>
          if mood == :light { "Light" } else { "Dark" }
        </button>
      }
    </div>
  </header>
  <tabs.Tabs
    id="shelves"
    aria-label="Shelves"
    items={Shelf.all}
    selected={@shelf}
    on.select={@shelf = value}
  >
    view label(tab) {
      "{tab.label} " <span class="badge">{studio.on_shelf(tab).size}</span>
    }
  </tabs.Tabs>
  <tabs.Panel id="shelves">
    if @entries.is_empty() {
      <p class="empty">
        {when_empty(@shelf)}
        if @shelf == :readable and studio.brief.fixed.is_empty() {
          " "
          <strong>"Adding white or black as a fixed color may be all it takes."</strong>
        }
      </p>
    } else {
      <p class="about muted">{about(@shelf)} <MoodNote entries={@entries}/></p>
      <ul class="tiles">
        for entry in @entries {
          <li><Tile entry={entry} on.choose={choose(entry.name)}/></li>
        }
      </ul>
    }
  </tabs.Panel>
}

// Without this, a preference that the targets rule out would seem to do nothing.
view MoodNote(entries: List<Entry>) {
  suited = entries.count(entry => not entry.goes_against(studio.mood))

  if suited == entries.size { return }

  how_many = if suited == 0 { "none of them" } else { "only {suited}" }
  has_fixed_role = studio.brief.roles.any(role => role.lock is :fixed(_))
  cause = if has_fixed_role { "locks" } else { "brand color" }

  " "
  <strong>"Your {cause} and targets leave a {studio.mood.name} page in {how_many}."</strong>
}

fn about(shelf: Shelf) -> Text {
  match shelf {
    :readable => "Each of these meets all your targets, with its colors as they are."
    :near_miss => "Each of these works once one color is a little lighter or darker."
    :rejected =>
      "No assignment works, even with one color up to {max_points} points lighter or darker, "
        + "not counting changes that would wash a color out."
  }
}

table when_empty(shelf: Shelf) -> Str {
  :readable  => "No palette meets all your targets. Look at the near misses, or open a rejected one to see what's in the way."
  :near_miss => "There are no near misses."
  :rejected  => "No palette is rejected."
}

view Tile(entry: Entry, on.choose) {
  // An entry is already arranged by taste, so only one with swaps needs another search.
  live wishes = studio.wishes(entry)
  live drawn = if @wishes.is_empty() { entry } else { entry.arranged(studio.mood, @wishes) }
  live borrow_count = @drawn.borrow_count()

  <AsPressedButton
    class="tile plain"
    aria-pressed={studio.shown.name == entry.name}
    on.press={on.choose()}
  >
    <span class="picture">
      if @drawn.scheme() is some(found) { <Thumbnail scheme={found}/> }
      <Strip colors={entry.colors}/>
    </span>
    <span class="caption">
      <strong>{entry.name}</strong>
      match @drawn.verdict {
        :readable(found) => <small>"Uses {shelves.used_colors(found)}/{entry.colors.size}"</small>
        :near_miss(nudge, _) => <small>{nudge.summary()}</small>
        :rejected => {}
      }
      if @borrow_count > 0 {
        <span class="borrows">
          <Icon name={icons.paint_bucket}/>{@borrow_count.with_noun("role borrows", "roles borrow")}
        </span>
      }
      if studio.has_swaps(entry.name) {
        <span class="swapped"><Icon name={icons.arrow_left_right}/>"Has swaps"</span>
      }
    </span>
  </AsPressedButton>
}
