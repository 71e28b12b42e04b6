// Writes a scheme as CSS variables.
import json { Json }
import unicode
import ./color { Color }
import ./contrast { hundredths, ratio_text }
import ./hsl
import ./one_decimal { tenths_text }
import ./scheme { Scheme }

pub table Format | label: Str {
  hex            | "Hex"
  hsl            | "HSL"
}

pub Format is Json

fn Format.value(self, color: Color) -> Text {
  match self {
    :hex => color.hex()
    :hsl => hsl.shortest(color).css()
  }
}

pub fn write(scheme: Scheme, format: Format) -> Text {
  var css = ":root \{\n"
  for role, name in variable_names(scheme.brief.roles.map(one => "{one.name}")) {
    css.add("  --{name}: {format.value(scheme.colors[role])};\n")
  }

  css.add("}\n")
  for pair in scheme.brief.pairs {
    ratio = ratio_text(hundredths(scheme.colors[pair.front], scheme.colors[pair.back]))

    // A name mustn't be able to end its comment.
    name = scheme.brief.pair_name(pair).replace("*/", "* /")
    css.add("\n/* {name}: {ratio}, needs {tenths_text(pair.target)} */")
  }

  css
}

// Two roles never share a variable, or one would take the other's color.
fn variable_names(role_names: [Text]) -> List<Text> {
  claim result.size == role_names.size
  claim every later in 0..result.size {
    every earlier in 0..later { result[earlier] != result[later] }
  }

  var names = List<Text>()
  for role_name in role_names {
    var name = slug(role_name), number = 1
    while names.has(name) {
      number += 1
      name = "{slug(role_name)}-{number}"
    }

    names.push(name)
  }

  names
}

// CSS allows any character beyond ASCII in a name, so those are kept.
fn slug(name: Str) -> Text {
  var spaced = ""
  for letter in name.lower_ascii().chars {
    spaced.push_char(
      if letter is 'a'..='z' | '0'..='9' or Int(letter) > 127 { letter } else { ' ' }
    )
  }

  if spaced.is_blank() { "role" } else { unicode.words(spaced).join("-") }
}

expect variable_names(["Body text", "body-text", "?!", "Légende (2)"])
  == ["body-text", "body-text-2", "role", "légende-2"]
