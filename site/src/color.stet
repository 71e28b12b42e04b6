// An opaque sRGB color, as a stylesheet would give it.
import colors
import json { Json }
import unicode

pub data Color { red: u8, green: u8, blue: u8 }
pub Color is Json

// Makes a color from a number such as 0xff8800.
pub fn rgb(code: u32) -> Color {
  Color { red: u8.wrap(code >> 16), green: u8.wrap(code >> 8), blue: u8.wrap(code) }
}

// Reads a hex code of three or six digits, with or without its #. CSS's other forms are refused,
// since they can name colors that would have to be rounded, clamped or made opaque.
pub fn Color.parse(text: Str) -> Color? {
  trimmed = unicode.trim(text)
  digits = trimmed.strip_prefix("#") else trimmed
  if digits.size != 3 and digits.size != 6 { return none }
  Color.from_css(try colors.parse("#{digits}"))
}

pub fn Color.from_css(css: colors.Color) -> Color {
  Color { red: css.red(), green: css.green(), blue: css.blue() }
}

pub fn Color.css(self) -> colors.Color { colors.rgb(@red, @green, @blue) }

pub fn Color.hex(self) -> Text { "#{@red.hex(2)}{@green.hex(2)}{@blue.hex(2)}" }
