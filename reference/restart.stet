// README.md's figures for how far a restart leaves the simulated horse from an unbroken trace, in
// counts. They're only for tests, and have to be changed with it.

pub const gap_once_good = 200
pub const gap_a_second_later = 20
