// The designs of the supplied filters, which are worked out when the program is built.

part of heart_filter

const drift_cutoff_hz = 0.5
const notch_width_hz = 4.0

fn design_for(mains: Mains) -> [Coefficients; 4] {
  rate = F64(sample_rate_hz)
  hum = F64(mains.hz)
  [
    design.high_pass(drift_cutoff_hz, rate),
    design.notch(hum, notch_width_hz, rate),
    design.notch(2.0 * hum, notch_width_hz, rate),
    design.notch(3.0 * hum, notch_width_hz, rate),
  ] catch e {
    panic("the supplied filters can't be designed: {e}")
  }
}

const taps_for_50_hz = design_for(:hz50)
const taps_for_60_hz = design_for(:hz60)
