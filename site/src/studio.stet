// The page's state: the project, and the verdicts that follow from it.
import ./library
import ./project { Project }
import ./scheme { Wish }
import ./shelves { Entry, Shelf }

pub var current = Project()

// These stand between the project and the search, so that only a change to them starts a new one.
pub live brief = @current.brief
pub live mood = @current.mood

live entries = shelves.judge_all(@brief, library.palettes, @mood)

pub fn on_shelf(shelf: Shelf) -> List<Entry> { shelves.on_shelf(@entries, shelf) }

// The palette in the preview. Until one is chosen, that's the best there is.
live chosen: Entry = @entries.first_where(entry => entry.name == @current.chosen) else best()
pub live shown = @chosen.arranged(@mood, @current.wishes)

fn best() -> Entry { Shelf.all.flat_map(shelf => on_shelf(shelf))[0] }

pub fn change(make_change: fn(edit Project)) { make_change(edit @current) }

// Gives a role another color, in the palette that's shown.
pub fn swap(wish: Wish) {
  entry = copy @shown
  found = entry.scheme() else return
  change(it => {
    it.choose(entry.name)
    it.swap(wish, found.colors)
  })
}
