// All that a designer has decided. Everything else on the page is worked out from this.
import ./brief { Brief }
import ./color { rgb }
import ./taste { Mood }
import ./templates { Template }

pub data Project { brief: Brief, mood: Mood = :light, chosen: Text? = none }

pub fn Project.new() -> Project { Project { brief: Template.landing.brief(rgb(0xc2410c)) } }
