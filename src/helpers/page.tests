// What a tab shows, and the wording that several files of tests look for.
import test_tabs { BrowserTab, css }

// The addresses of the screens that a lab head has, with an undated sample's among them.
pub fn screens(sample_id: Str) -> List<Text> {
  [
    "/", "/undated", "/samples", "/cross-check", "/log", "/people", "/account", "/report",
    "/import", "/samples/{sample_id}", "/samples/{sample_id}/correct",
  ]
}

// The cells that aren't blank, of all the rows.
pub fn cells(tab: BrowserTab, within: Str = "main") -> Text {
  tab.texts(css("{within} tbody td")).filter(cell => cell != "").join("|")
}

// The heading, and then the overlap, matches, mismatches, score and strength.
pub fn position_shown(tab: BrowserTab) -> Text {
  (tab.texts(css(".position h2")) + tab.texts(css(".figures dd"))).join(" ")
}

pub fn verdict_shown(tab: BrowserTab) -> Text { tab.texts(css(".verdict :is(h2, p)")).join(". ") }

// ## Wording

pub const reason_is_needed =
  "This isn't a firm position, so accepting it needs a reason in the note."

pub const comma_is_unclear =
  "could be one ring or two. Leave out the thousands comma, or put a space after the comma."

pub fn asks_for_removal(message: Str) -> Bool {
  message.contains("The lab head has to remove the practice set first.")
}
