// The made-up palettes. They were chosen for their looks, so plenty of them are hard to read in.
import unicode
import ./color { Color, rgb }

pub data Palette { name: Text, colors: List<Color> }

pub const own_name = "Your palette"
pub const max_colors = 8

// The colors of a palette that the designer brings.
pub type OwnColors = List<Color> where 2 <= it.size <= max_colors

// Reads a list of hex codes, and leaves out repeats.
pub fn parse_colors(text: Str) -> OwnColors? {
  var colors = List<Color>()
  spaced = text.replace(",", " ").replace("-", " ")
  for word in unicode.words(spaced) {
    color = try Color.parse(word)
    if not colors.has(color) { colors.push(color) }
  }

  OwnColors.of(colors)
}

expect parse_colors("fff, #000-FFFFFF")?.size == 2

expect parse_colors(each("", "fff fff", "fff 000 blue", "111 222 333 444 555 666 777 888 999"))
  is none

pub fn with_own(own_colors: OwnColors?) -> List<Palette> {
  colors = own_colors else return palettes
  [Palette { name: own_name, colors }] + palettes
}

fn palette(name: Str, codes: [u32]) -> Palette { Palette { name, colors: codes.map(rgb) } }

pub const palettes: List<Palette> = [
  palette("Harbor Morning", [0xf7f4ec, 0xdce8ea, 0xe0913d, 0x21657f, 0x12293b]),
  palette("Fig and Linen", [0xfaf3ea, 0xead9cf, 0x7c8f52, 0x8a3b5c, 0x34202f]),
  palette("Night Market", [0xfff6df, 0xffd166, 0xef476f, 0x14707d, 0x151a36]),
  palette("Pine Cabin", [0xf4f1e4, 0xd9dfc2, 0xb5772f, 0x3c6b4c, 0x1b2e25]),
  palette("Inkwell", [0xfbfbfd, 0xe3e7f3, 0x7d86b8, 0x3c4aa6, 0x14162b]),
  palette("Apricot Jam", [0xfff4e6, 0xffd9b0, 0xf08a3c, 0xb5502a, 0x47231a]),
  palette("Glacier Milk", [0xf3fafb, 0xd3ecef, 0x7fbfc9, 0x2f7f93, 0x173a47]),
  palette("Velvet Seat", [0xfbf0ee, 0xf0cfcb, 0xc2903a, 0x8f1d3c, 0x2a0f1c]),
  palette("Lemon Grove", [0xfffce8, 0xf6e78b, 0x9cb544, 0x47722e, 0x22301a]),
  palette("Slate Roof", [0xf2f3f1, 0xd8dcdc, 0x8a9aa3, 0x4d6272, 0x20282f]),
  palette("Orchid House", [0xfcf5fb, 0xecd7ef, 0xcf6fb4, 0x76399c, 0x261638]),
  palette("Desert Bus", [0xf8ecd7, 0xe9c893, 0xd1703f, 0x2b7a78, 0x3a2a24]),
  palette("Sherbet", [0xfff5f0, 0xffd3d8, 0xffe9a8, 0xbfe8d4, 0xc7c9f5]),
  palette("Old Atlas", [0xf3e9d2, 0xdccb9f, 0x8fa68e, 0x9a4a35, 0x2c3a47]),
  palette("Neon Alley", [0xf4f1ff, 0x5ef2d6, 0xff5ca8, 0x35267a, 0x120d2b]),
  palette("Sea Glass", [0xf1f8f4, 0xcfe8dc, 0x9fd0c3, 0x6aaea8, 0x47807f]),
  palette("Cocoa Tin", [0xf9f1e7, 0xe6cfb4, 0xb98556, 0x7d4628, 0x2f1c14]),
  palette("Tulip Field", [0xfffaf2, 0xffd54a, 0xf2677a, 0x2e7d4f, 0x3d1f3f]),
  palette("Fog Bank", [0xeceeef, 0xd5d9dc, 0xb4bcc2, 0x8f9aa3, 0x6b7782]),
  palette("Copper Kettle", [0xf6efe9, 0xe8c9b0, 0xc06c3c, 0x35625f, 0x1f2a2c]),
  palette("Blue Porcelain", [0xffffff, 0xe2ecfa, 0x8fb1e3, 0x2455b0, 0x0f2150]),
  palette("Wild Heather", [0xf5f1f3, 0xdccfdc, 0xa786a8, 0x6e7f5c, 0x4d4058]),
  palette("Campfire", [0xffeccc, 0xffb347, 0xe2542b, 0x5a2a27, 0x1d1517]),
  palette("Matcha Hour", [0xf7f6e9, 0xdfe5bd, 0xa9bd77, 0x6c8746, 0x4a4f36]),
  palette("Paper Lantern", [0xfff7e8, 0xfcdcae, 0xe8613c, 0xa3282f, 0x232338]),
  palette("Tide Pool", [0xeef9f6, 0xb9e6df, 0xf28f6b, 0x13756f, 0x0c2f3a]),
  palette("Dusty Rose", [0xfaf0ee, 0xecd0cd, 0xd4a3a3, 0xa9727a, 0x70505a]),
  palette("Arcade Carpet", [0xffe14d, 0x2de0c8, 0xff4f9a, 0x7a4dff, 0x1b1140]),
  palette("Olive Press", [0xf5f0dc, 0xdcd3a0, 0xa39a3e, 0x5f6425, 0x2b2a18]),
  palette("Winter Berry", [0xf8f8fa, 0xdfe5e8, 0x7f9c96, 0xb0234a, 0x1e2b33]),
  palette("Beach Hut", [0xfffdf5, 0xffe3a3, 0xff9f8a, 0x7fd1d8, 0x3d8fb0]),
  palette("Observatory", [0xe9edf9, 0xf2c96b, 0x7f93d6, 0x27315e, 0x0d1126]),
  palette("Terracotta", [0xfbeee2, 0xefc7a8, 0xd58a5f, 0xb25d3e, 0x6e4333]),
  palette("Mint Tea", [0xf6fcf7, 0xd2efdb, 0xd9b15c, 0x24795a, 0x14342b]),
  palette("Plum Wine", [0xf9eef2, 0xe3bccd, 0xb8628a, 0x6b2650, 0x2b1224]),
  palette("Canyon Dusk", [0xfde4cf, 0xf4a988, 0xc8677a, 0x6f4a86, 0x2e2a54]),
  palette("Newsprint", [0xf5f3ee, 0xe0ddd4, 0x8b8880, 0xbd2c26, 0x1c1b1a]),
  palette("Mango Stall", [0xfff3c9, 0xffc233, 0xff7a30, 0x3f9b4b, 0x7a2e1d]),
  palette("Moss Wall", [0xdfe3c8, 0xa9b785, 0x728a58, 0x48603f, 0x2c3d2d]),
  palette("Lavender Row", [0xf8f6fd, 0xe2dcf6, 0xb3a5e0, 0x7a68bf, 0x463c73]),
  palette("Deep Trench", [0x7fb7be, 0x3f7f93, 0x23536e, 0x16344d, 0x0b1a2b]),
  palette("Peach Fuzz", [0xfff6f0, 0xffe0cf, 0xffc2a6, 0xf5a08a, 0xd97f74]),
  palette("Racing Green", [0xf6f2e6, 0xe3d6ae, 0xb08d2f, 0x1d5c43, 0x0d261d]),
  palette("Rainy Platform", [0xeef1f4, 0xcfd8e0, 0xf0c13c, 0x52708c, 0x34424f]),
  palette("Coral Reef", [0xfff8f1, 0xffd0bf, 0xf4645a, 0x0f8b9d, 0x16425b]),
  palette("Library Lamp", [0xf4ead5, 0xd9b970, 0x3f7256, 0x6d3324, 0x211a16]),
  palette("Cotton Candy", [0xfff7fc, 0xffd6ec, 0xe6ccff, 0xc2e3ff, 0x8f86d9]),
  palette("Volcanic Sand", [0xe8e4df, 0xb3aaa1, 0xe85d2a, 0x47423f, 0x191717]),
  palette("Bluebell Wood", [0xf4f7f0, 0xd8e5cf, 0x8796dc, 0x4d58ad, 0x23372b]),
  palette("Honey Jar", [0xfffaeb, 0xfbe7b0, 0xe3a82b, 0x8f5b12, 0x38260f]),
  palette("Flamingo Pool", [0xfff3f3, 0xffc4cf, 0xf76d94, 0x35b5b8, 0x1f6373]),
  palette("Autumn Walk", [0xf2dfb8, 0xdfa03f, 0xc25e28, 0x8a3b26, 0x55552b]),
  palette("Polar Night", [0xeefbfa, 0x8ff0c8, 0x8aa5f5, 0x1f4560, 0x0a1a2a]),
  palette("Sourdough", [0xfbf6ec, 0xeee0c6, 0xd6b98c, 0xa9855a, 0x73573a]),
  palette("Denim Patch", [0xf4f1ea, 0xcdd9e5, 0xd08b4a, 0x426a96, 0x223550]),
  palette("Poppy Seed", [0xfdf8f3, 0xf3ded2, 0xe23e2b, 0x566178, 0x22232e]),
  palette("Carnival Tent", [0xf9c80e, 0xf86624, 0xea3546, 0x43bccd, 0x662e9b]),
  palette("Eucalyptus", [0xf3f6f2, 0xd9e4dc, 0xc9a28c, 0x55796c, 0x2f4640]),
  palette("Black Cherry", [0xd9a5b3, 0xa8456b, 0x6e1f45, 0x40152e, 0x1c0b16]),
  palette("Kingfisher", [0xf5fbfc, 0xcdeef2, 0xe9772b, 0x086f94, 0x10283a]),
]

expect palettes.size == 60 and Set.of(palettes.map(one => one.name)).size == 60
expect palettes.all(one => Set.of(one.colors).size == 5)
