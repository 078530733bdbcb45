test "the news counts the trees that were grown and planted, if any were" {
  expect tree_news(TreeChanges { grown: 0, planted: 0 }) is none
  expect tree_news(TreeChanges { grown: 2, planted: 1 })
    == "2 trees were grown and 1 tree was planted to cover the boundary's holes."
}
