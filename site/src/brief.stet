// What a designer asks of a palette: her client's brand color and any other fixed colors, the roles
// on her page, and which of them sit on which.
import json { Json }
import unicode
import ./color { Color }
import ./contrast { Target }

// This keeps the search quick enough to follow a color picker as it's dragged.
pub const max_roles = 12

pub const max_name_length = 24

pub const max_fixed = 4

// A role can only sit on one of a lower layer, so any brief can be drawn as a page.
pub table Kind | label: Str   | layer: Int | usual_target: Target {
  background   | "Background" | 0          | 10
  card         | "Card"       | 1          | 11
  button       | "Button"     | 2          | 30
  heading      | "Heading"    | 3          | 45
  text         | "Text"       | 3          | 45
  link         | "Link"       | 3          | 45
  icon         | "Icon"       | 3          | 30
}

pub type Name = Text where not it.is_blank() and it.char_count() <= max_name_length

// A role that's locked to the brand color doesn't follow a fixed color with the same code.
pub type Lock = unlocked | brand | fixed(Color)

pub data Role { name: Name, kind: Kind, lock: Lock = :unlocked }

pub Role is Json {
  is_saved = true
  version = 2

  fn upgrade(take old: RoleV1) -> Role {
    Role { name: old.name, kind: old.kind, lock: if old.is_brand { :brand } else { :unlocked } }
  }
}

// A role as it was saved when it could only be locked to the brand color.
data RoleV1 { name: Name, kind: Kind, is_brand: Bool = false }
pub RoleV1 is Json

// The role at position `front` sits on the role at position `back`.
pub data Pair { front: Size, back: Size, target: Target }

pub fn Pair.joins(self, front: Int, back: Int) -> Bool { @front == front and @back == back }

pub fn can_sit_on(roles: [Role], front: Size, back: Size) -> Bool {
  front < roles.size and back < roles.size and roles[front].kind.layer > roles[back].kind.layer
}

// No color is fixed twice, though one may equal the brand color.
pub fn can_be_fixed(colors: [Color]) -> Bool {
  colors.size <= max_fixed and every later in 0..colors.size {
    every earlier in 0..later { colors[earlier] != colors[later] }
  }
}

// Why a color wasn't fixed.
pub type Refusal = repeated | full

pub type Brief {
  pub readonly brand: Color,
  pub readonly fixed: List<Color> = [],
  pub readonly roles: List<Role>,
  pub readonly pairs: List<Pair>,
}
  // The first role is the page itself.
  claim 1 <= @roles.size <= max_roles and @roles[0].kind == :background
  claim every pair in @pairs { can_sit_on(@roles, pair.front, pair.back) }
  // No pair is marked twice.
  // allow(slow-guard): Twelve roles have few pairs, so a long list soon fails at a repeat.
  claim every later in 0..@pairs.size {
    every earlier in 0..later {
      not @pairs[earlier].joins(@pairs[later].front, @pairs[later].back)
    }
  }
  claim can_be_fixed(@fixed)
  // allow(slow-guard): The claims above have already limited both lists.
  claim every role in @roles {
    if role.lock is :fixed(color) { @fixed.has(color) }
  }
  // Only the designer changes the brand color and the fixed colors.
  claim every method except [set_brand] { @brand == old @brand }
  claim every method except [add_fixed, replace_fixed, remove_fixed] { @fixed == old @fixed }

pub Brief is Json

pub fn Brief.new(brand: Color, fixed: [Color] = []) -> Brief {
  require can_be_fixed(fixed)

  Brief { brand, fixed, roles: [Role { name: "Page", kind: :background }], pairs: [] }
}

pub fn Brief.set_brand(edit self, color: Color) {
  claim @brand == color and @roles == old @roles and @pairs == old @pairs

  @brand = color
}

// Whether a color is the brand's or a fixed one. Those join every palette, and are never nudged.
pub fn Brief.brings(self, color: Color) -> Bool { color == @brand or @fixed.has(color) }

pub fn Brief.add_fixed(edit self, color: Color) -> Refusal? {
  claim (result is none) == (old @fixed.size < max_fixed and not (old @fixed).has(color))
  claim @fixed == if result is none { old @fixed + [color] } else { old @fixed }
  claim @roles == old @roles and @pairs == old @pairs

  if @fixed.has(color) { return :repeated }
  if @fixed.size == max_fixed { return :full }
  @fixed.push(color)
  none
}

// The roles that are locked to the color go with it.
pub fn Brief.replace_fixed(edit self, at: Size, color: Color) -> Refusal? {
  require at < @fixed.size
  claim (result is none) == every other, kept in old @fixed { other == at or kept != color }
  claim @fixed == if result is none { (old @fixed).with_item_at(at, color) } else { old @fixed }
  claim @pairs == old @pairs
  claim if result is none {
    are_relocked(old @roles, @roles, old @fixed[at], :fixed(color))
  } else {
    @roles == old @roles
  }

  if color != @fixed[at] and @fixed.has(color) { return :repeated }
  @roles = relocked(@roles, @fixed[at], :fixed(color))
  @fixed[at] = color
  none
}

pub fn Brief.remove_fixed(edit self, at: Size) {
  require at < @fixed.size
  claim @fixed == (old @fixed).without(at)
  claim are_relocked(old @roles, @roles, old @fixed[at], :unlocked) and @pairs == old @pairs

  @roles = relocked(@roles, @fixed[at], :unlocked)
  _ = @fixed.remove(at)
}

// The roles that were locked to this fixed color have the new lock, and nothing else has changed.
spec fn are_relocked(before: [Role], after: [Role], color: Color, lock: Lock) -> Bool {
  after.size == before.size and every at, role in before {
    after[at].name == role.name
      and after[at].kind == role.kind
      and after[at].lock == if role.lock == :fixed(color) { lock } else { role.lock }
  }
}

fn relocked(roles: [Role], color: Color, lock: Lock) -> List<Role> {
  roles.map(role => if role.lock == :fixed(color) { Role { ..role, lock } } else { role })
}

// The color that a role has to have, if it's locked.
pub fn Brief.locked_color(self, role: Size) -> Color? {
  match @roles[role].lock {
    :unlocked => none
    :brand => @brand
    :fixed(color) => color
  }
}

pub fn Brief.target(self, front: Int, back: Int) -> Target? {
  claim every target: Target {
    (result == target) == any pair in @pairs {
      (pair.front, pair.back, pair.target) == (front, back, target)
    }
  }

  @pairs.first_where(pair => pair.joins(front, back))?.target
}

// The targets of its pairs, without repeats.
pub fn Brief.targets(self) -> List<Target> {
  claim every pair in @pairs { result.has(pair.target) }

  var found = List<Target>()
  for pair in @pairs {
    if not found.has(pair.target) { found.push(pair.target) }
  }

  found
}

pub fn Brief.pair_name(self, pair: Pair) -> Text {
  "{@roles[pair.front].name} on {@roles[pair.back].name}"
}

pub fn Brief.find_role(self, name: Str) -> Size? {
  @roles.find_where(role => unicode.name_key(role.name) == unicode.name_key(name))
}

// Marks a pair, or changes its target if it's marked already.
pub fn Brief.mark(edit self, pair: Pair) {
  require can_sit_on(@roles, pair.front, pair.back)
  claim @roles == old @roles and @pairs.has(pair)
  claim every other in @pairs { other == pair or (old @pairs).has(other) }
  claim every other in old @pairs {
    (other.front, other.back) == (pair.front, pair.back) or @pairs.has(other)
  }

  @unmark(pair.front, pair.back)
  @pairs.push(pair)
}

pub fn Brief.unmark(edit self, front: Int, back: Int) {
  claim @roles == old @roles
  claim every pair: Pair {
    @pairs.has(pair) == ((old @pairs).has(pair) and (pair.front, pair.back) != (front, back))
  }

  @pairs.retain(pair => not pair.joins(front, back))
}

pub fn Brief.set_lock(edit self, role: Size, lock: Lock) {
  require if lock is :fixed(color) { @fixed.has(color) }
  claim @pairs == old @pairs
  claim @roles == (old @roles).with_item_at(role, Role { ..old @roles[role], lock })

  @roles[role].lock = lock
}

// Adds a role that sits on nothing, and returns its position, or none if the brief is full.
pub fn Brief.add_role(edit self, kind: Kind) -> Size? {
  claim @pairs == old @pairs and (old @roles).is_prefix_of(@roles)
  claim (result is none) == (old @roles.size == max_roles)
  claim if result is some(at) {
    at == old @roles.size and @roles[at].kind == kind and @roles[at].lock == :unlocked
  }

  if @roles.size == max_roles { return none }
  @roles.push(Role { name: @unused_name(kind), kind })
  @roles.size - 1
}

fn Brief.unused_name(self, kind: Kind) -> Name {
  var name: Text = kind.label, number = 1
  while @find_role(name) is not none {
    number += 1
    name = "{kind.label} {number}"
  }

  name
}

// Returns false, and changes nothing, if another role has that name.
pub fn Brief.rename(edit self, role: Size, name: Name) -> Bool {
  claim @pairs == old @pairs
  claim result or any at, other in @roles {
    at != role and unicode.name_key(other.name) == unicode.name_key(name)
  }

  claim @roles
    == if result {
      (old @roles).with_item_at(role, Role { ..old @roles[role], name })
    } else {
      old @roles
    }

  if @find_role(name) is some(other) and other != role { return false }
  @roles[role].name = name
  true
}

// Removes a role and its pairs. The page itself can't be removed.
pub fn Brief.remove_role(edit self, role: Size) {
  require 0 < role < @roles.size
  claim @roles == (old @roles).without(role)

  // Every other pair stays, between the same two roles and with the same target.
  claim every before in old @pairs {
    before.front == role
      or before.back == role
      or any after in @pairs { is_same_pair(before, after, role) }
  }

  claim every after in @pairs {
    any before in old @pairs { is_same_pair(before, after, role) }
  }

  @pairs.retain(pair => pair.front != role and pair.back != role)
  @pairs = @pairs.map(pair => pair.closing_gap(role))
  _ = @roles.remove(role)
}

spec fn is_same_pair(before: Pair, after: Pair, removed: Int) -> Bool {
  before.target == after.target
    and before.front == former_position(after.front, removed)
    and before.back == former_position(after.back, removed)
}

pub spec fn former_position(role: Int, removed: Int) -> Int {
  if role < removed { role } else { role + 1 }
}

fn Pair.closing_gap(self, gap: Size) -> Pair {
  Pair {
    front: if @front > gap { @front - 1 } else { @front },
    back: if @back > gap { @back - 1 } else { @back },
    target: @target,
  }
}
