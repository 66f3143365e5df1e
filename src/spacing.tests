test "marks are the sums, but no closer than is needed to be within 2% of each" {
  expect marks(Axis([100], 3, 400)) == [100, 203, 306]
  expect marks(Axis([1], 0, 210)).last_items(5) == [198, 201, 205, 209, 210]
  expect marks(Axis([500], 0, 210)) == []
  expect [1, 100, 101, 400].map(side => marks_to([100, 203, 306], side).size) == [1, 1, 2, 3]
}
