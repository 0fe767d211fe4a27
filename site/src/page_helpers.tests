import csv
import test_tabs { BrowserTab, css, open_tab }

// What the bands of one strip say when they're pointed at. `lane` is "main" or "secondary".
pub fn bands(tab: BrowserTab, strip: Str, lane: Str = "main") -> List<Text> {
  var tips = List<Text>()
  for row in 1..=4 {
    within = "#{strip} .lane.{lane}:nth-child({row}) .band"
    for column in 1..=tab.count(css(within)) {
      tips.push(tab.attribute(css("{within}:nth-child({column})"), "data-tip") else "")
    }
  }

  tips
}

pub fn titles(tab: BrowserTab) -> List<Text> { tab.texts(css(".diary .title")) }

// Opens the page with just these diaries in it.
pub fn open_with(pasted: Str) -> BrowserTab {
  tab = open_tab("/")
  tab.click("Paste diaries")
  tab.paste("Diaries to add", pasted)
  tab.click(css("dialog .primary"))
  tab
}

// Presses "Download {title}", and returns the text of the one file that this gives.
pub fn download_text(tab: BrowserTab, title: Str) -> Text {
  earlier = tab.downloads().size
  tab.click("Download {title}")
  files = tab.downloads()
  expect files.size == earlier + 1
  files[earlier].text()
}

// As `download_text`, in rows and cells. The first row is the header.
pub fn download_rows(tab: BrowserTab, title: Str) -> List<List<Text>> {
  csv.rows(download_text(tab, title), ',')
}

// The rounding table's rows, with a bar between cells.
pub fn rounding_rows(tab: BrowserTab) -> List<Text> {
  tab.texts(css(".rounding tbody td")).chunks(7).list().map(cells => cells.join("|"))
}
