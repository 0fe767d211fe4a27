import test_tabs { BrowserTab, css, open_tab }

// What the bands of one strip say when they're pointed at. `lane` is "main" or "secondary".
pub fn bands(tab: BrowserTab, strip: Str, lane: Str = "main") -> List<Text> {
  var tips = List<Text>()
  for row in 1..=4 {
    within = "#{strip} .lane.{lane}:nth-child({row}) .band"
    for column in 1..=tab.count(css(within)) {
      tips.push(tab.attribute(css("{within}:nth-child({column})"), "data-tip") else "")
    }
  }

  tips
}

pub fn titles(tab: BrowserTab) -> List<Text> { tab.texts(css(".diary .title")) }

// Opens the page with just these diaries in it.
pub fn open_with(pasted: Str) -> BrowserTab {
  tab = open_tab("/")
  tab.click("Paste diaries")
  tab.paste("Diaries to add", pasted)
  tab.click(css("dialog .primary"))
  tab
}

// The rounding table's rows, with a bar between cells.
pub fn rounding_rows(tab: BrowserTab) -> List<Text> {
  tab.texts(css(".rounding tbody td")).chunks(7).list().map(cells => cells.join("|"))
}
