// The tables that show a replay's measures, a comparison's and a trial's.
import unicode
import ./comparison { Comparison, HeapComparison, Measure, Tolerance, Unit }
import ./fraction { Fraction, Total }
import ./replay { HeapUsage, Usage }
import ./trial { Comparisons, Difference, Seed, Spread }

type Row = List<Text>

const alignments: List<unicode.Align> = [:left, :right, :right, :right]

pub fn usage_table(usage: Usage) -> Text {
  var rows: List<Row> = [["peak live bytes", usage.peak_live_bytes.with_commas()]]
  rows.append(usage_rows("first-fit", usage.first_fit))
  rows.append(usage_rows("size-class", usage.size_class))
  unicode.format_table(rows, [:left, :right])
}

fn usage_rows(heap: Str, usage: HeapUsage) -> List<Row> {
  [
    ["{heap} peak use", usage.peak_bytes.with_commas()],
    ["{heap} bytes in holes", usage.holes.mean_total_bytes.rounded_up().with_commas()],
    ["{heap} mean hole size", usage.holes.mean_size.rounded_up().with_commas()],
  ]
}

pub fn comparison_table(compared: Comparison, tolerance: Tolerance) -> Text {
  claim result
    == unicode.format_table(comparison_rows(compared), alignments)
      + "\n"
      + verdict(compared.mismatch_count(), tolerance)
      + "\n"

  rows = unicode.format_table(comparison_rows(compared), alignments)
  "{rows}\n{verdict(compared.mismatch_count(), tolerance)}\n"
}

fn verdict(mismatches: Int, tolerance: Tolerance) -> Text {
  claim if mismatches == 0 {
    "match: ".is_prefix_of(result)
  } else {
    ("MISMATCH: " + decimal_with_commas(mismatches) + " ").is_prefix_of(result)
  }

  limit = "{tolerance.text().without_trailing_zeros()}%"
  match mismatches {
    0 => "match: every measure is within {limit}"
    count => "MISMATCH: {count.with_noun("measure")} outside {limit}"
  }
}

fn comparison_rows(compared: Comparison) -> List<Row> {
  // Each measure has one row, under its own name.
  claim result.size == 10 and result[0] == ["measure", "original", "imitation", "difference"]
  claim shows(result[1], "peak live bytes", compared.peak_live)
  claim shows_heap(result[2..6], "first-fit", compared.first_fit)
  claim shows_heap(result[6..], "size-class", compared.size_class)

  var rows: List<Row> = [["measure", "original", "imitation", "difference"]]
  rows.push(measure_row("peak live bytes", compared.peak_live))
  rows.append(heap_rows("first-fit", compared.first_fit))
  rows.append(heap_rows("size-class", compared.size_class))
  rows
}

fn heap_rows(heap: Str, compared: HeapComparison) -> List<Row> {
  claim shows_heap(result, heap, compared)

  [
    measure_row("{heap} peak use", compared.peak),
    measure_row("{heap} bytes in holes", compared.hole_bytes),
    measure_row("{heap} mean hole size", compared.hole_size),
    measure_row("{heap} holes", compared.hole_shares),
  ]
}

fn measure_row(title: Str, measure: Measure) -> Row {
  claim shows(result, title, measure)

  Measure { unit, original, imitation, is_mismatch } = measure
  difference = comparison.difference(unit, original, imitation)
  [
    if unit is :share_below(band) { "{title} under {u64(1) << band} B" } else { title },
    amount_text(unit, original),
    amount_text(unit, imitation),
    difference_text(difference),
    if is_mismatch { "MISMATCH" } else { "ok" },
  ]
}

const trial_alignments: List<unicode.Align> = [:left, :right, :right]

const trial_titles: List<Text> = [
  "peak live bytes",
  "first-fit peak use",
  "first-fit bytes in holes",
  "first-fit mean hole size",
  "first-fit hole shares",
  "size-class peak use",
  "size-class bytes in holes",
  "size-class mean hole size",
  "size-class hole shares",
]

pub fn trial_report(compared: Comparisons, best: Seed, tolerance: Tolerance) -> Text {
  require best <= compared.size

  claim result
    == unicode.format_table(trial_rows(compared), trial_alignments)
      + "\nbest seed: "
      + signed_decimal(best)
      + "\n\n"
      + comparison_table(compared[best - 1], tolerance)

  rows = unicode.format_table(trial_rows(compared), trial_alignments)
  "{rows}\nbest seed: {best}\n\n{comparison_table(compared[best - 1], tolerance)}"
}

fn trial_rows(compared: Comparisons) -> List<Row> {
  claim result.size == 10
  claim every at in 0..9 {
    shows_spread(result[at + 1], trial_titles[at], trial.spread(compared, at), compared.size)
  }

  var rows: List<Row> = [["measure", "closest", "furthest"]]
  for at, title in trial_titles {
    rows.push(spread_row(title, trial.spread(compared, at), compared.size))
  }

  rows
}

fn spread_row(title: Str, spread: Spread, seeds: Size) -> Row {
  claim shows_spread(result, title, spread, seeds)

  [
    title,
    difference_text(spread.closest),
    difference_text(spread.furthest),
    if spread.mismatches == 0 { "ok" } else { "MISMATCH on {spread.mismatches} of {seeds}" },
  ]
}

fn difference_text(difference: Difference) -> Text {
  if difference is some(hundredths) { percent_text(hundredths) } else { "infinite" }
}

fn amount_text(unit: Unit, amount: Fraction) -> Text {
  claim result == figure(unit, amount)

  match unit {
    :bytes => amount.rounded_up().with_commas()
    :share_below(_) => percent_text((amount.total * 20_000 + amount.count) / (2 * amount.count))
  }
}

fn percent_text(hundredths: Total) -> Text {
  claim result == percent(hundredths)

  "{hundredths / 100}.{Int(hundredths % 100).zero_pad(2)}%"
}

spec fn shows_heap(rows: [Row], heap: [u8], compared: HeapComparison) -> Bool {
  rows.size == 4
    and shows(rows[0], heap + " peak use", compared.peak)
    and shows(rows[1], heap + " bytes in holes", compared.hole_bytes)
    and shows(rows[2], heap + " mean hole size", compared.hole_size)
    and shows(rows[3], heap + " holes", compared.hole_shares)
}

spec fn shows(row: Row, title: [u8], measure: Measure) -> Bool {
  difference = comparison.difference(measure.unit, measure.original, measure.imitation)
  row.size == 5
    and row[0] == title + band_name(measure.unit)
    and row[1] == figure(measure.unit, measure.original)
    and row[2] == figure(measure.unit, measure.imitation)
    and row[3] == percent_or_infinite(difference)
    and row[4] == if measure.is_mismatch { "MISMATCH" } else { "ok" }
}

spec fn shows_spread(row: Row, title: [u8], spread: Spread, seeds: Int) -> Bool {
  row.size == 4
    and row[0] == title
    and row[1] == percent_or_infinite(spread.closest)
    and row[2] == percent_or_infinite(spread.furthest)
    and row[3]
      == if spread.mismatches == 0 {
        "ok"
      } else {
        "MISMATCH on " + signed_decimal(spread.mismatches) + " of " + signed_decimal(seeds)
      }
}

spec fn percent_or_infinite(difference: Difference) -> [u8] {
  if difference is some(hundredths) { percent(hundredths) } else { "infinite" }
}

spec fn band_name(unit: Unit) -> [u8] {
  if unit is :share_below(band) { " under " + signed_decimal(1 << band) + " B" } else { "" }
}

// Bytes are rounded up, so only nothing is shown as 0. A share is rounded to the nearest 0.01%.
spec fn figure(unit: Unit, amount: Fraction) -> [u8] {
  (total, count) = (amount.total, amount.count)
  match unit {
    :bytes => decimal_with_commas(total / count + Int(total % count > 0))
    :share_below(_) => percent(total * 10_000 / count + Int(2 * (total * 10_000 % count) >= count))
  }
}

spec fn percent(hundredths: Int) -> [u8] {
  signed_decimal(hundredths / 100) + "." + zero_padded(hundredths % 100, 2) + "%"
}
