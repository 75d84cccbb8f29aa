// What the page tests share about the waiver's letters. The discrepancies are the late sample's.
import test_tabs { BrowserTab, css }

pub const request = "Waiver request"
pub const presentation = "Presentation with discrepancies"
pub const too_many_panels = "Too much shipped of LED PANEL LIGHT 600X600MM 40W 4000K"
pub const late_tick = "Late shipment: Shipment on 23 Feb 2027"

// The discrepancies in the letter that's showing.
pub fn listed(tab: BrowserTab) -> List<Text> { tab.texts(css(".letter li h3")) }

// Whether each of those is waived, which only the bank's letter says.
pub fn statuses(tab: BrowserTab) -> List<Text> { tab.texts(css(".letter li dd:last-child")) }
