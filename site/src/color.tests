expect rgb(0x0a80ff).hex() == "#0a80ff"
expect Color.parse(" 0A80FF ") == rgb(0x0a80ff)
expect Color.parse("#f80") == rgb(0xff8800)
expect Color.parse(each("", "#12", "#12345", "#ff880080", "#f808", "##f80", "+12345")) is none

// A color outside sRGB could only be taken by altering it.
expect Color.parse(each("color(display-p3 1 0 0)", "rgb(300 0 0)")) is none

test "a color reads back from its hex code, and from its CSS value" (color: Color) {
  expect Color.parse(color.hex()) == color
  expect Color.from_css(color.css()) == color
}
