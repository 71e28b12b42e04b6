// All that a designer has decided. Everything else on the page is worked out from this.
import ./brief { Brief, Kind, Pair }
import ./color { rgb }
import ./taste { Mood }
import ./templates { Template }

pub data Project { brief: Brief, mood: Mood = :light, chosen: Text? = none }

pub fn Project.new() -> Project { Project { brief: Template.landing.brief(rgb(0xc2410c)) } }

// Replaces the roles and their pairs, and keeps the brand color.
pub fn Project.start_from(edit self, template: Template) { @brief = template.brief(@brief.brand) }

// A new role starts out on the page, with the usual target for its kind.
pub fn Project.add_role(edit self, kind: Kind) {
  front = @brief.add_role(kind) else return
  if kind != :background {
    @brief.mark(Pair { front, back: 0, target: kind.usual_target })
  }
}

pub fn Project.remove_role(edit self, role: Size) { @brief.remove_role(role) }
