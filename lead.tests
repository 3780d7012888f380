fn lead_after(samples: [i16], settings: Settings = Settings {}) -> Lead {
  var lead = Lead.new(settings)
  for sample in samples { lead = lead.next(sample) }
  lead
}

test "a sample is bad at a rail or beyond it" {
  lead = Lead.new(Settings { low_rail: -2048, high_rail: 2047 })
  expect lead.is_bad(each(i16(-32768), -2049, -2048, 2047, 2048, 32767))
  expect not lead.is_bad(-2047) and not lead.is_bad(2046)
}

test "no sample reaches a rail that's beyond 16 bits" {
  lead = Lead.new(Settings { low_rail: -32769, high_rail: 32768 })
  expect not lead.is_bad(-32768) and not lead.is_bad(32767)
}

test "a jump is measured from the sample before, even a bad one, and the first isn't one" {
  expect not lead_after([]).is_bad(20_000)
  expect not lead_after([0]).is_bad(8000) and not lead_after([0]).is_bad(-8000)
  expect lead_after([0]).is_bad(8001) and lead_after([0]).is_bad(-8001)
  expect lead_after([0, 32767]).is_bad(0) and not lead_after([0, 32767]).is_bad(30_000)
  expect lead_after([-32767]).is_bad(32766)  // In 16 bits, this difference would wrap to -3.
}

test "the 250th equal sample is bad, even if the run began with a bad one" {
  before = List.filled(each(0, 1), i16(1))
  held = each(i16(0), 20_000)
  expect not lead_after(before + List.filled(248, held)).is_bad(held)

  lead = lead_after(before + List.filled(each(249, 250, 1000), held))
  expect lead.is_bad(held) and not lead.is_bad(held + 1)
}

test "the baseline is the mean of the first 50 healthy samples, with halves going up" {
  base = each(i16(-32767), -1, 0, 32765)
  (higher, rise) = each((0, 0), (24, 0), (25, 1), (50, 1))
  waited = List.filled(higher, base + 1) + List.filled(50 - higher, base)
  settings = Settings { largest_jump: 65535 }
  expect lead_after([i16(900), 32767] + waited + [i16(900)], settings).baseline() == base + rise
}
