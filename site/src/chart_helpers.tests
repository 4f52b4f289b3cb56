// Steps that the chart's tests share.
import test_tabs { BrowserTab, css, role }
import ./helpers { add_fences, open_bare_belt, toggle_chart }

pub fn open_chart(title: Str, slants: [Int?], number: Int) -> BrowserTab {
  tab = open_bare_belt(title)
  add_fences(tab, slants)
  toggle_chart(tab, number)
  tab
}

pub fn is_open(tab: BrowserTab) -> Bool { tab.count(role(:table)) == 1 }

pub fn headings(tab: BrowserTab) -> List<Text> { tab.texts(css(".chart thead th:not(.stub)")) }

pub fn marked(tab: BrowserTab) -> List<Text> { tab.texts(css(".chart [aria-current=true]")) }

pub fn rows(tab: BrowserTab) -> List<Text> {
  tab.texts(css(".chart tbody th")).map(text => text.replace(" angles", ""))
}

pub fn cell_under(tab: BrowserTab, heading: Str, row: Str) -> Text {
  place = headings(tab).find(heading) else panic("it has a column")
  css(".chart {row} td:nth-child({place + 2})")
}
