import ../rules/samples

expect listed([3, 1, 2]) == "1, 2, 3" and listed([9, 4, 3, 1, 5, 6]) == "1, 3–6, 9"
expect named([4]) == "timber 4" and named([2, 1]) == "timbers 1, 2"
expect lock_sentence([1, 2]) == "Timbers 1 and 2 are locked: no through cut parts them."

test "a blank goes by its timber's title, or by its numbers if it's shared" {
  expect rows.rows_in(samples.one_post().order).map(title_of) == ["1 · Post"]
  expect rows.rows_in(samples.three_arms().order).map(title_of) == ["Timbers 1, 2, 3"]
}
