// Runs test/hsl_codes.stet on every color. That takes minutes, so the gate doesn't run it. After a
// change to hsl.stet, use `stet run slow/every_hsl.stet`.
import /test/hsl_codes

fn main() -> u8 { hsl_codes.check_colors(1) }
