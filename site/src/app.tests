import test_tabs { css, open_tab }

test "the page opens on the sample, with each plan's breaks among the next one's" with test_tabs {
  tab = open_tab("/")
  expect tab.is_visible("Skerry Light, episode 1")
  expect [0, 1, 2].map(plan => tab.count(css("[data-plan='{plan}'] .handle"))) == [2, 4, 7]
}
