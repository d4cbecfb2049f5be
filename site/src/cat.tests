import test_tabs { BrowserTab, css, wait }
import ./helpers { run_with_fakes }
import ./player { cut, end_run, gather, let_go, open_kept_run }

with test_tabs

fn mood_shown(tab: BrowserTab) -> Mood? {
  Mood.all.first_where(mood => tab.count(css(".cat.{mood.name}")) == 1)
}

test "the cat follows each handful, and is pleased by a solved purse until the shop closes" {
  tab = open_kept_run(run_with_fakes(0, [7]))
  expect mood_shown(tab) == :dozing
  gather(tab, 1, 4)
  expect mood_shown(tab) == :watching
  expect not let_go(tab) and mood_shown(tab) == :pleased
  wait(2s)
  expect mood_shown(tab) == :dozing
  expect cut(tab, 8, 1) and mood_shown(tab) == :startled
  wait(2s)
  expect tab.is_visible("On to Tuesday") and mood_shown(tab) == :pleased
  end_run(tab)
  expect mood_shown(tab) == :dozing
}
