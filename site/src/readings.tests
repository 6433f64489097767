// What a person reads off the page, for the page tests to share.
import test_tabs { BrowserTab, TestColor, css }
import ./game { Game }
import ./hands { canvas, pixel_of }
import ./vector { Vector }

pub fn word_shown(tab: BrowserTab) -> Text { tab.texts(css(".word")).join("") }
pub fn status_shown(tab: BrowserTab) -> Text { tab.texts(css(".tray [role=status]")).join("") }
pub fn score_shown(tab: BrowserTab) -> Text { tab.texts(css(".score[role=status]")).join("") }

pub fn score_and_hints(tab: BrowserTab) -> Text {
  "{score_shown(tab)}. {tab.name_of(css(".hint"))}"
}

// The turn, the score and the list of words.
pub fn standing(tab: BrowserTab) -> Text {
  tab.texts(css(".turn h2, .score, .words .spelling")).join(", ")
}

// The turn and the nest.
pub fn whereabouts(tab: BrowserTab) -> Text { tab.texts(css(".turn h2, .about-nest")).join(". ") }

// The points for the words, those for the tadpoles, the total and what's said of the record.
pub fn card(tab: BrowserTab) -> Text {
  tab.texts(css(".ending [role=alert] :is(dd, .nest-record)")).join(" ")
}

// The nest's record, and how the game compares with it.
pub fn chase(tab: BrowserTab) -> List<Text> { tab.texts(css(".chase[role=status] span")) }

// Any sentence about the save that's on the page. A screen reader speaks an alert even if it's
// there from the start, which it doesn't do for a status.
pub fn told_of_save(tab: BrowserTab) -> List<Text> {
  alerts = tab.texts(css("[role=alert]")).filter(text => text.contains("saved game"))
  expect tab.screen().contains("saved game") == not alerts.is_empty()
  alerts
}

// The canvas's color at `offset` from the middle of a cell.
pub fn color_near(tab: BrowserTab, position: Game, cell: Int, offset: Vector) -> TestColor {
  pixel = pixel_of(tab, position, cell, offset: offset)
  tab.color_at(canvas, pixel.x, pixel.y)
}
