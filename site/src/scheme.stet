// A scheme is an assignment of colors to roles that keeps the brief. Previews and exports are only
// made from schemes, so they can't show an assignment that fails.
import json { Json }
import ./brief { Brief }
import ./color { Color }
import ./contrast { has_contrast }
import ./search { is_readable, is_solution }

// A locked role takes the color that it's locked to. Any other takes the brand color, a fixed color
// or one of the palette's, and roles may share a color.
pub spec fn works(brief: Brief, palette: [Color], colors: [Color]) -> Bool {
  colors.size == brief.roles.size
    and is_readable(brief.pairs, colors)
    and every role in 0..colors.size { may_take(brief, palette, role, colors[role]) }
}

pub spec fn may_take(brief: Brief, palette: [Color], role: Size, color: Color) -> Bool {
  role < brief.roles.size and match brief.roles[role].lock {
    :unlocked => palette.has(color) or color == brief.brand or brief.fixed.has(color)
    :brand => color == brief.brand
    :fixed(locked) => color == locked
  }
}

pub spec fn nothing_works(brief: Brief, palette: [Color]) -> Bool {
  every colors: List<Color> { not works(brief, palette, colors) }
}

pub type Scheme {
  pub readonly brief: Brief,
  pub readonly palette: List<Color>,
  pub readonly colors: List<Color>,
}
  claim works(@brief, @palette, @colors)

// These are the two harms, from the reader's side and the client's: something that's too faint,
// and a color of hers that's off.
pub proof fn does_no_harm(scheme: Scheme) {
  claim every pair in scheme.brief.pairs {
    contrast.hundredths(scheme.colors[pair.front], scheme.colors[pair.back]) >= pair.target * 10
  }

  claim every role in 0..scheme.brief.roles.size {
    match scheme.brief.roles[role].lock {
      :unlocked => true
      :brand => scheme.colors[role] == scheme.brief.brand
      :fixed(color) => scheme.colors[role] == color and scheme.brief.fixed.has(color)
    }
  }
}

// A color that's wanted for a role.
pub data Wish { role: Size, color: Color }
pub Wish is Json

pub spec fn grants(colors: [Color], wishes: [Wish]) -> Bool {
  every wish in wishes { wish.role >= colors.size or colors[wish.role] == wish.color }
}

pub spec fn can_grant(brief: Brief, palette: [Color], wishes: [Wish]) -> Bool {
  any colors: List<Color> { works(brief, palette, colors) and grants(colors, wishes) }
}

pub fn find(brief: Brief, palette: [Color]) -> Scheme? {
  claim if result is some(scheme) { identical(scheme.brief, brief) and scheme.palette == palette }
  claim if result is none { nothing_works(brief, palette) }

  find_granting(brief, palette, [])
}

pub fn find_granting(brief: Brief, palette: [Color], wishes: [Wish]) -> Scheme? {
  claim if result is some(scheme) {
    identical(scheme.brief, brief) and scheme.palette == palette and grants(scheme.colors, wishes)
  }

  claim if result is none {
    every colors: List<Color> {
      not (works(brief, palette, colors) and grants(colors, wishes))
    }
  }

  find_among(brief, palette, wished_options(brief, palette, wishes))
}

// `choices` has a list for each role, of some of the colors that it may take.
pub spec fn are_allowed(brief: Brief, palette: [Color], choices: [List<Color>]) -> Bool {
  choices.size == brief.roles.size and every role in 0..choices.size {
    every color in choices[role] { may_take(brief, palette, role, color) }
  }
}

pub fn find_among(brief: Brief, palette: [Color], choices: List<List<Color>>) -> Scheme? {
  proved require are_allowed(brief, palette, choices)
  claim if result is some(scheme) {
    identical(scheme.brief, brief)
      and scheme.palette == palette
      and is_solution(brief.pairs, choices, scheme.colors)
  } else {
    every colors: List<Color> { not is_solution(brief.pairs, choices, colors) }
  }

  Scheme { brief, palette, colors: try search.solve(brief.pairs, choices) }
}

// The fixed colors that count as borrowed, since they're neither the palette's nor the brand's.
pub fn borrowable_colors(brief: Brief, palette: [Color]) -> List<Color> {
  brief.fixed.filter(color => color != brief.brand and not palette.has(color))
}

// The colors that a role may take.
pub fn options(brief: Brief, palette: [Color], role: Size) -> List<Color> {
  claim every color: Color { result.has(color) == may_take(brief, palette, role, color) }

  if brief.locked_color(role) is some(color) { return [color] }
  palette.filter(color => color != brief.brand) + [brief.brand] + borrowable_colors(brief, palette)
}

// For each role, the colors that it may take without going against a wish.
pub fn wished_options(brief: Brief, palette: [Color], wishes: [Wish]) -> List<List<Color>> {
  claim are_allowed(brief, palette, result)
  claim every colors: List<Color> {
    is_solution(brief.pairs, result, colors)
      == (works(brief, palette, colors) and grants(colors, wishes))
  }

  List.filled_by(brief.roles.size, role => {
    options(brief, palette, role)
      .filter(color => wishes.all(wish => wish.role != role or wish.color == color))
  })
}
