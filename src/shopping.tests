import ./samples { covering, random_village }
import ./search

fn printed_cents(row: Str) -> Int {
  row.cut_last(' ').1?.replace(".", "").to_int() else panic("each row ends with a cost")
}

test "in any village, the printed rows add up, and a contingency changes no pipe's cost" (
  seed: u32,
  percent: Percent,
) {
  set_time_limit(120s)
  scope = covering(random_village(seed, 6))
  shown = search.find(scope, none)
  (plain, padded) = (describe(scope, shown, none, []), describe(scope, shown, percent, []))
  if shown.choices.is_empty() {
    expect padded == plain
    return
  }

  end = 1 + shown.choices.size
  rows = padded.lines()
  expect rows[1..end].map(printed_cents) == plain.lines()[1..end].map(printed_cents)
  expect rows[end].starts_with("Contingency ") and rows[end + 1].starts_with("Total ")
  expect printed_cents(rows[end + 1]) == rows[1..=end].sum(printed_cents)
  expect rows[end + 2..] == plain.lines()[end + 1..]
}
