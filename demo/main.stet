// Draws five seconds of a resting horse's trace before and after filtering, and then pulls the lead
// off to show the filter coming to rest. Last, it shows a dropout through the watched filter.
import ../heart_filter { sample_rate_hz }
import ../horse { Horse, LeadOff, Scene }
import ../watched { Mark }

const microvolts_per_row = 200
const samples_per_column = 28

fn main() {
  var racehorse = Horse.new(), filter = heart_filter.for_mains(:hz50)
  var samples = [i16(0); 5 * sample_rate_hz]

  // The first chunk lets the filter get over being switched on.
  racehorse.fill(edit samples)
  _ = filter.process(edit samples)

  racehorse.fill(edit samples)
  Console.print("From the stable, with hum and drift:\n{chart(samples)}")
  clipped = filter.process(edit samples)
  Console.print(
    "Filtered, with {clipped.with_noun("sample", "samples")} clipped:\n{chart(samples)}"
  )

  var waited = 0
  while not filter.is_at_rest() {
    _ = filter.step(0)
    waited += 1
  }

  seconds = F64(waited) / F64(sample_rate_hz)
  Console.print("The lead comes off, and the filter is at rest {seconds.to_fixed(1)} s later.")
  show_dropout()
}

fn show_dropout() {
  lead_off = LeadOff { after: 6 * sample_rate_hz, samples: sample_rate_hz }
  var racehorse = Horse(Scene { beats_per_minute: 100, offset: 20_000, lead_off })
  var filter = watched.for_mains(:hz50)
  var samples = [i16(0); 5 * sample_rate_hz], marks = [Mark.lost; 5 * sample_rate_hz]
  racehorse.fill(edit samples)
  filter.process(edit samples)

  racehorse.fill(edit samples)
  filter.process_and_mark(edit samples, edit marks)
  Console.print("\nWatched, on a 20 mV offset, with the lead off for a second:")
  Console.print("{chart(samples)}marks {mark_row(marks)}")
  Console.print("      x lost, ~ settling, ! clipped, = good\n")

  totals = filter.totals
  Console.print(
    "In ten seconds: {totals.lost} lost, {totals.settling} settling, {totals.clipped} clipped, "
      + "{totals.good} good and {totals.dropouts.with_noun("dropout", "dropouts")}."
  )
}

// Each of a chart's columns shows the worst mark among its samples.
fn mark_row(marks: [Mark]) -> Text {
  marks.chunks(samples_per_column)
    .map(column => {
      if column.has(:lost) {
        "x"
      } else if column.has(:clipped) {
        "!"
      } else if column.has(:settling) {
        "~"
      } else {
        "="
      }
    })
    .join("")
}

// A strip chart, in which each column is inked from its lowest sample to its highest.
fn chart(samples: [i16]) -> Text {
  columns = samples.chunks(samples_per_column).map(rows_spanned)
  (bottom, top) = rows_spanned(samples)
  var text = ""
  for row in reverse bottom..top + 1 {
    microvolts = row * microvolts_per_row
    label = if microvolts % 1000 == 0 { "{microvolts / 1000} mV" } else { "" }
    var line = "{label.pad_start(5)} "
    for (low, high) in columns {
      line.add(if row < low or row > high { " " } else if low == high { "─" } else { "│" })
    }

    text.add("{line.trim_end()}\n")
  }

  text
}

fn rows_spanned(samples: [i16]) -> (Int, Int) {
  low = samples.min() else panic("a chart needs samples")
  high = samples.max() else panic("a chart needs samples")
  (row_of(low), row_of(high))
}

fn row_of(sample: i16) -> Int {
  (Int(sample) + microvolts_per_row / 2).floor_div(microvolts_per_row)
}
