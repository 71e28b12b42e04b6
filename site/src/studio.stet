// The page's state: the project, and the verdicts that follow from it.
import storage
import extra/undo
import widgets/toasts
import ./brief { Brief }
import ./color { Color }
import ./library
import ./project { Project }
import ./scheme { Wish }
import ./shelves { Entry, Shelf }
import ./stylesheet { Format }
import ./swaps { Owner }

// Undo mustn't erase what another tab has done, so a change from there ends the history.
live saved = storage.slot("project", Project(), on.outside_change: forget_history())
pub live current = @saved.value
pub live is_unreadable = @saved.is_unreadable

// This is kept apart from the project, so that it's out of undo's reach and ends no tab's history.
live saved_format = storage.slot("css_format", Format.hex)
pub live css_format = @saved_format.value

pub fn set_css_format(format: Format) { @saved_format.set(format) }

// A save that can't be read gives a new project, and those start in Hex.
task start_in_hex {
  run while @is_unreadable

  set_css_format(:hex)
}

var history = undo.History<Project>.new()
pub live can_undo = @history.can_undo()
pub live can_redo = @history.can_redo()

// When the color picker last moved, if that was the latest change.
var last_drag: Moment? = none

// These stand between the project and the search, so that only a change to them starts a new one.
pub live brief = @current.brief
pub live mood = @current.mood
pub live own_colors = @current.own_colors

live entries = shelves.judge_all(@brief, library.with_own(@own_colors), @mood)

pub fn on_shelf(shelf: Shelf) -> List<Entry> { shelves.on_shelf(@entries, shelf, @mood) }

// The palette in the preview. Until one is chosen, that's the best there is.
live chosen: Entry = @entries.first_where(entry => entry.name == @current.chosen) else best()
pub live shown = @chosen.arranged(@mood, wishes(@chosen))

fn best() -> Entry { Shelf.all.flat_map(shelf => on_shelf(shelf))[0] }

fn owner(palette: Str) -> Owner { Owner { palette, mood: @mood } }

pub fn has_swaps(palette: Str) -> Bool { @current.swaps.has(owner(palette)) }

pub fn wishes(entry: Entry) -> List<Wish> {
  kept = @current.swaps.get(owner(entry.name)) else return []
  kept.in_force(entry.scheme() else return [], @mood)
}

// Makes an edit as one step, and saves it. Returns the edit's own answer, or none if she's been
// asked to try it again.
pub fn change<Answer: Copy>(make_edit: fn(edit Project) -> Answer) -> ignorable Answer? {
  if not catch_up_to_edit() { return none }
  var next = copy @current
  answer = make_edit(edit next)
  step_keeping_brand_and_fixed(next)
  answer
}

// The same, for the fixed colors' own controls.
pub fn change_fixed_colors<Answer: Copy>(make_edit: fn(edit Brief) -> Answer) -> ignorable Answer? {
  if not catch_up_to_edit() { return none }
  var next = copy @current
  answer = make_edit(edit next.brief)
  step_keeping_brand(next)
  answer
}

// These two are split for app.stet's claims, which say who may take each kind of step. What they
// keep is proved for each edit that the page passes in, including any that's added later.
fn step_keeping_brand_and_fixed(next: Project) {
  proved require next.brief.brand == @current.brief.brand
  proved require next.brief.fixed == @current.brief.fixed

  take_step(next)
}

fn step_keeping_brand(next: Project) {
  proved require next.brief.brand == @current.brief.brand

  take_step(next)
}

// An edit names a role or a fixed color by its position, which may now be another's.
fn catch_up_to_edit() -> Bool {
  drawn = copy @brief
  catch_up()
  if @brief.roles == drawn.roles and @brief.fixed == drawn.fixed { return true }

  what = if @brief.fixed == drawn.fixed { "roles" } else { "fixed colors" }
  toasts.show("The {what} were changed in another tab. Please try that again.")
  false
}

// A frozen tab misses what others save, and would then write an old brand color over a newer one.
fn catch_up() {
  known = copy @current
  @saved.read_again()
  if @current != known { forget_history() }
}

pub fn set_brand(color: Color) {
  catch_up()
  var next = copy @current
  next.brief.set_brand(color)
  take_step(next)
}

fn take_step(next: Project) {
  if next == @current { return }
  @history.record(@current)
  save(next)
}

pub fn step_back() {
  catch_up()
  var next = copy @current
  if @history.undo(edit next) { save(next) }
}

pub fn step_forward() {
  catch_up()
  var next = copy @current
  if @history.redo(edit next) { save(next) }
}

fn save(next: Project) {
  @last_drag = none
  @saved.set(next)
}

fn forget_history() {
  @last_drag = none
  @history.clear()
}

// A drag of the color picker is one step. Browsers differ on the event that ends it, so it's taken
// to end at a pause.
pub fn drag_brand(color: Color) {
  catch_up()
  if color == @brief.brand { return }
  now = Clock.now()
  is_same_drag = @last_drag is some(last) and now - last < 2s
  if not is_same_drag { @history.record(@current) }
  @last_drag = now
  @saved.change(it => it.brief.set_brand(color))
}

// These two change the set that she was looking at, even if catching up then shows her another.
pub fn swap(palette: Str, pick: Wish) {
  (seen, known) = (owner(palette), copy @current.swaps)
  entry = @entries.first_where(one => one.name == palette) else return
  before = @current.arranged(seen, entry.scheme() else return)
  if not swaps.is_swap(pick, before) { return }

  // If catching up brings another tab's swaps, hers is added to what those show.
  change(
    it => it.swap(seen, pick, if it.swaps == known { before } else { it.arranged(seen, before) })
  )
}

pub fn reset_swaps(palette: Str) {
  seen = owner(palette)
  change(it => it.reset(seen))
}
