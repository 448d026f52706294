// Reads the scores, the table of notes and the card.
import test_tabs { BrowserTab, css }
import ./browsing { open_topic, topics }

// The headline and the detail of the topic that's open.
pub fn score(tab: BrowserTab) -> Text {
  tab.texts(css(".scores [aria-selected=true] :is(strong, small)")).join(", ")
}

// The color of that headline, by its tone's name.
pub fn score_tone(tab: BrowserTab) -> Text {
  tab.attribute(css(".scores [aria-selected=true] strong"), "class")?.replace("tone-", "")
    else panic("a score has a tone")
}

// The cells of each row in the table of notes.
pub fn rows(tab: BrowserTab) -> List<Text> {
  cells = tab.texts(css(".listing tbody td")).filter(cell => cell != "")
  cells.chunks(tab.count(css(".listing thead th"))).map(row => row.join(" | "))
}

// The sentences on the card.
pub fn story(tab: BrowserTab) -> Text { tab.texts(css(".story")).join("") }

// Each of these topics' score, and then its rows if it has any.
pub fn figures(tab: BrowserTab, among: [Text] = topics) -> List<Text> {
  var shown = List<Text>()
  for topic in among {
    open_topic(tab, topic)
    shown.push(score(tab))
    if tab.count(css(".listing")) > 0 { shown += rows(tab) }
  }

  shown
}
