import test_tabs { BrowserTab, css }

// What the bands of one strip say when they're pointed at. `lane` is "main" or "secondary".
pub fn bands(tab: BrowserTab, strip: Str, lane: Str = "main") -> List<Text> {
  var tips = List<Text>()
  for row in 1..=4 {
    within = "#{strip} .lane.{lane}:nth-child({row}) .band"
    for column in 1..=tab.count(css(within)) {
      tips.push(tab.attribute(css("{within}:nth-child({column})"), "data-tip") else "")
    }
  }

  tips
}
