import ../rules/geometry

const odd_dozen: List<Int> = List.filled_by(12, index => 2 * index + 1)

fn label_in(width: Int, height: Int, passing: [Int], failing: [Int]) -> Label {
  label_for(
    passing,
    failing,
    Blank { butt: geometry.origin, top: geometry.origin, width, height },
    4.0,
  )
}

test "a dozen numbers are wrapped, and shrunk to fit an arm's blank" {
  label = label_in(126, 106, odd_dozen, [])
  expect label.lines.flat_map(line => line.map(word => word.text)) == odd_dozen.map(it => "{it}")
  expect label.size >= 14.0 and F64(label.lines.size) * line_height * label.size <= 106.0
}

test "a label that can't fit is cut short, but one number is always shown" {
  expect label_in(30, 30, odd_dozen, [2])
    == Label { lines: [[Word { text: "1…", is_failing: false }]], size: 14.0, is_cut_short: true }
  expect label_in(5, 5, [], [1234]).lines == [[Word { text: "1234", is_failing: true }]]
}

test "the numbers of a board that's on edge run up it" {
  label = label_in(28, 184, [15, 16, 17], [])
  expect label.runs_upward and label.lines.map(line => line.size) == [3]
  expect not label_in(184, 28, [15, 16, 17], []).runs_upward
}
