// Runs test/shifts.stet on every color. That takes about 25 minutes of one core, so the gate
// doesn't run it. After a change to oklch.stet, use `stet run slow/every_shift.stet`.
import /test/shifts

fn main() -> u8 { shifts.check_colors(1) }
