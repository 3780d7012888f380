// Checks README.md's figures for a restart, on one in eleven of slow/restarts.stet's.
import ../support/restart

fn main() -> u8 {
  if restart.figures_hold(spacing: 11) { 0 } else { 1 }
}
