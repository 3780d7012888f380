// Checks README.md's figures on nearly three million restarts. Build it first, with `stet build`.
import ../support/restart

fn main() -> u8 {
  if restart.figures_hold(spacing: 1) { 0 } else { 1 }
}
