// The page's state: the project, and the verdicts that follow from it.
import ./library
import ./project { Project }
import ./shelves { Entry, Shelf }

pub var current = Project()

// These stand between the project and the search, so that only a change to them starts a new one.
pub live brief = @current.brief
pub live mood = @current.mood

live entries = shelves.judge_all(@brief, library.palettes, @mood)

pub fn on_shelf(shelf: Shelf) -> List<Entry> { shelves.on_shelf(@entries, shelf) }

// The palette in the preview. Until one is chosen, that's the best there is.
pub live shown: Entry = @entries.first_where(entry => entry.name == @current.chosen) else best()

fn best() -> Entry { Shelf.all.flat_map(shelf => on_shelf(shelf))[0] }

pub fn change(make_change: fn(edit Project)) { make_change(edit @current) }
