// The figures in the forecast's table.
import test_tabs { BrowserTab, css, role }

// The figure in a leaf's row, for a turn that's this far ahead. Both count from 1.
pub fn figure(row: Int, ahead: Int) -> Text {
  css("tbody tr:nth-child({row}) > :nth-child({ahead + 1}) .wave")
}

// Every count of rings that the page shows.
pub fn counts(tab: BrowserTab) -> List<Text> { tab.texts(role(:tooltip)) }
