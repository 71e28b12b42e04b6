// The sample page, a pottery's site. It's built from the brief, so it has whatever roles the
// designer has listed, each on the surfaces that she marked.
import icons { Icon }
import ./brief { Kind }
import ./contrast
import ./layout
import ./scheme { Scheme }
import ./still_life { StillLife }

// A part of the page, and the words that each kind of role has there.
table Spot | heading: Str             | link: Str      | button: Str {
  hero     | "Pots for slow mornings" | "Our story"    | "Shop the kiln"
  vases    | "Vases"                  | "See all"      | "Buy"
  classes  | "Classes"                | "Dates"        | "Book"
  band     | "Letters from the kiln"  | "Past letters" | "Sign up"
}

table sentence(spot: Spot) -> Str {
  :hero    => "Every piece is thrown by hand in our riverside studio, and fired twice to last."
  :vases   => "Tall, round or lopsided, in six glazes."
  :classes => "A Saturday at the wheel, with tea."
  :band    => "One note a month, when a new batch is ready."
}

table icon(spot: Spot) -> icons.Drawing {
  :hero or :band => icons.flame
  :vases         => icons.amphora
  :classes       => icons.coffee
}

pub view Sample(scheme: Scheme) {
  <div class="sample" role="group" aria-label="Sample page">
    for surface in layout.backgrounds(scheme.brief) {
      <Background scheme={scheme} surface={surface}/>
    }
  </div>
}

view Background(scheme: Scheme, surface: Size) {
  fill = scheme.colors[surface]

  <div class="background" data-role={surface} style.background-color="{fill.css()}">
    if surface == 0 {
      <div class="top">
        <Contents scheme={scheme} surface={surface} spot={:hero}/>
        <StillLife colors={(scheme.palette + [scheme.brief.brand]).filter(color => color != fill)}/>
      </div>
    } else {
      <Contents scheme={scheme} surface={surface} spot={:band}/>
    }
    for card in layout.placed_on(scheme.brief, surface, :card) {
      <div class="panels">
        for spot in [Spot.vases, Spot.classes] {
          <Painted scheme={scheme} role={card} surface={surface}>
            <Contents scheme={scheme} surface={card} spot={spot}/>
          </Painted>
        }
      </div>
    }
  </div>
}

view Contents(scheme: Scheme, surface: Size, spot: Spot) {
  <div class="contents at-{spot.name}">
    <div class="line">
      <Each scheme={scheme} surface={surface} kind={:icon}><Icon name={icon(spot)}/></Each>
      <Each scheme={scheme} surface={surface} kind={:heading}>{spot.heading}</Each>
    </div>
    <Each scheme={scheme} surface={surface} kind={:text}>{sentence(spot)}</Each>
    <div class="line actions">
      for button in layout.placed_on(scheme.brief, surface, :button) {
        <Painted scheme={scheme} role={button} surface={surface}>
          for kind in [Kind.heading, Kind.text, Kind.link] {
            <Each scheme={scheme} surface={button} kind={kind}>{spot.button}</Each>
          }
          <Each scheme={scheme} surface={button} kind={:icon}>
            <Icon name={icons.arrow_right}/>
          </Each>
        </Painted>
      }
      <Each scheme={scheme} surface={surface} kind={:link}>{spot.link}</Each>
    </div>
  </div>
}

// Draws its children once for each role of this kind that's on the surface.
view Each(scheme: Scheme, surface: Size, kind: Kind, children: view()) {
  for role in layout.placed_on(scheme.brief, surface, kind) {
    <Painted scheme={scheme} role={role} surface={surface}>children()</Painted>
  }
}

view Painted(scheme: Scheme, role: Size, surface: Size, children: view()) {
  roles = scheme.brief.roles
  ratio = contrast.ratio_text(contrast.hundredths(scheme.colors[role], scheme.colors[surface]))

  // Cards and buttons are filled with their `color`, by the style sheet.
  <div
    class="as-{roles[role].kind.name}"
    data-role={role}
    data-tip="{roles[role].name} on {roles[surface].name}, {ratio}"
    style.color="{scheme.colors[role].css()}"
  >
    children()
  </div>
}
