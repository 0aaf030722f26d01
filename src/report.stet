// The tables that show a replay's measures, a comparison's and a trial's.
import unicode
import ./comparison { Comparison, HeapComparison, Measure, Tolerance, Unit }
import ./fraction { Fraction, Total }
import ./measure_kind { MeasureKind, measure_kinds }
import ./replay { Usage }
import ./trial { Comparisons, Difference, Seed, Summary }

type Row = List<Text>

const alignments: List<unicode.Align> = [:left, :right, :right, :right]

pub fn usage_table(usage: Usage) -> Text {
  var rows = List<Row>()
  for kind in measure_kinds {
    if bytes_of(usage, kind) is some(bytes) { rows.push([kind.title(), bytes.with_commas()]) }
  }

  unicode.format_table(rows, [:left, :right])
}

// Hole shares have no one figure until they're compared.
fn bytes_of(usage: Usage, kind: MeasureKind) -> Int? {
  :of_heap(heap, aspect) = kind else return usage.peak_live_bytes
  used = match heap {
    :first_fit => usage.first_fit
    :size_class => usage.size_class
  }

  match aspect {
    :peak => used.peak_bytes
    :hole_bytes => used.holes.mean_total_bytes.rounded_up()
    :hole_size => used.holes.mean_size.rounded_up()
    :hole_shares => none
  }
}

pub fn comparison_table(compared: Comparison, tolerance: Tolerance) -> Text {
  claim result
    == unicode.format_table(comparison_rows(compared), alignments)
      + "\n"
      + verdict(compared.mismatch_count(), tolerance)
      + "\n"

  rows = unicode.format_table(comparison_rows(compared), alignments)
  "{rows}\n{verdict(compared.mismatch_count(), tolerance)}\n"
}

fn verdict(mismatches: Int, tolerance: Tolerance) -> Text {
  claim if mismatches == 0 {
    "match: ".is_prefix_of(result)
  } else {
    ("MISMATCH: " + decimal_with_commas(mismatches) + " ").is_prefix_of(result)
  }

  limit = "{tolerance.text().without_trailing_zeros()}%"
  match mismatches {
    0 => "match: every measure is within {limit}"
    count => "MISMATCH: {count.with_noun("measure")} outside {limit}"
  }
}

fn comparison_rows(compared: Comparison) -> List<Row> {
  // Each measure has one row, under its own name.
  claim result.size == 1 + measure_kinds.size
    and result[0] == ["measure", "original", "imitation", "difference"]
  claim shows(result[1], "peak live bytes", compared.peak_live)
  claim shows_heap(result[2..6], "first-fit", compared.first_fit)
  claim shows_heap(result[6..], "size-class", compared.size_class)

  var rows: List<Row> = [["measure", "original", "imitation", "difference"]]
  rows.append(
    measure_kinds.map(kind => measure_row(comparison_title(kind), compared.measure(kind)))
  )
  rows
}

// A comparison shows just one of the hole shares, and its row goes on to say which.
fn comparison_title(kind: MeasureKind) -> Text {
  if kind is :of_heap(heap, :hole_shares) { "{heap.title} holes" } else { kind.title() }
}

fn measure_row(title: Str, measure: Measure) -> Row {
  claim shows(result, title, measure)

  Measure { unit, original, imitation, is_mismatch } = measure
  difference = comparison.difference(unit, original, imitation)
  [
    if unit is :share_below(band) { "{title} under {u64(1) << band} B" } else { title },
    amount_text(unit, original),
    amount_text(unit, imitation),
    difference_text(difference),
    if is_mismatch { "MISMATCH" } else { "ok" },
  ]
}

const trial_alignments: List<unicode.Align> = [:left, :right, :right]

pub fn trial_report(compared: Comparisons, best: Seed, tolerance: Tolerance) -> Text {
  require best <= compared.size

  claim result
    == unicode.format_table(trial_rows(compared), trial_alignments)
      + "\nbest seed: "
      + signed_decimal(best)
      + "\n\n"
      + comparison_table(compared[best - 1], tolerance)

  rows = unicode.format_table(trial_rows(compared), trial_alignments)
  "{rows}\nbest seed: {best}\n\n{comparison_table(compared[best - 1], tolerance)}"
}

fn trial_rows(compared: Comparisons) -> List<Row> {
  claim result.size == 1 + measure_kinds.size
  claim every at, kind in measure_kinds {
    shows_summary(result[at + 1], kind.title(), trial.summarize(compared, kind), compared.size)
  }

  var rows: List<Row> = [["measure", "closest", "furthest"]]
  for kind in measure_kinds {
    rows.push(summary_row(kind.title(), trial.summarize(compared, kind), compared.size))
  }

  rows
}

fn summary_row(title: Str, summary: Summary, seeds: Size) -> Row {
  claim shows_summary(result, title, summary, seeds)

  [
    title,
    difference_text(summary.closest),
    difference_text(summary.furthest),
    if summary.mismatches == 0 { "ok" } else { "MISMATCH on {summary.mismatches} of {seeds}" },
  ]
}

fn difference_text(difference: Difference) -> Text {
  if difference is some(hundredths) { percent_text(hundredths) } else { "infinite" }
}

fn amount_text(unit: Unit, amount: Fraction) -> Text {
  claim result == figure(unit, amount)

  match unit {
    :bytes => amount.rounded_up().with_commas()
    :share_below(_) => percent_text((amount.total * 20_000 + amount.count) / (2 * amount.count))
  }
}

fn percent_text(hundredths: Total) -> Text {
  claim result == percent(hundredths)

  "{hundredths / 100}.{Int(hundredths % 100).zero_pad(2)}%"
}

spec fn shows_heap(rows: [Row], heap: [u8], compared: HeapComparison) -> Bool {
  rows.size == 4
    and shows(rows[0], heap + " peak use", compared.peak)
    and shows(rows[1], heap + " bytes in holes", compared.hole_bytes)
    and shows(rows[2], heap + " mean hole size", compared.hole_size)
    and shows(rows[3], heap + " holes", compared.hole_shares)
}

spec fn shows(row: Row, title: [u8], measure: Measure) -> Bool {
  difference = comparison.difference(measure.unit, measure.original, measure.imitation)
  row.size == 5
    and row[0] == title + band_name(measure.unit)
    and row[1] == figure(measure.unit, measure.original)
    and row[2] == figure(measure.unit, measure.imitation)
    and row[3] == percent_or_infinite(difference)
    and row[4] == if measure.is_mismatch { "MISMATCH" } else { "ok" }
}

spec fn shows_summary(row: Row, title: [u8], summary: Summary, seeds: Int) -> Bool {
  row.size == 4
    and row[0] == title
    and row[1] == percent_or_infinite(summary.closest)
    and row[2] == percent_or_infinite(summary.furthest)
    and row[3]
      == if summary.mismatches == 0 {
        "ok"
      } else {
        "MISMATCH on " + signed_decimal(summary.mismatches) + " of " + signed_decimal(seeds)
      }
}

spec fn percent_or_infinite(difference: Difference) -> [u8] {
  if difference is some(hundredths) { percent(hundredths) } else { "infinite" }
}

spec fn band_name(unit: Unit) -> [u8] {
  if unit is :share_below(band) { " under " + signed_decimal(1 << band) + " B" } else { "" }
}

// Bytes are rounded up, so only nothing is shown as 0. A share is rounded to the nearest 0.01%.
spec fn figure(unit: Unit, amount: Fraction) -> [u8] {
  (total, count) = (amount.total, amount.count)
  match unit {
    :bytes => decimal_with_commas(total / count + Int(total % count > 0))
    :share_below(_) => percent(total * 10_000 / count + Int(2 * (total * 10_000 % count) >= count))
  }
}

spec fn percent(hundredths: Int) -> [u8] {
  signed_decimal(hundredths / 100) + "." + zero_padded(hundredths % 100, 2) + "%"
}
