// Reads what the page says, and where its parts are.
import test_tabs { BoundingBox, BrowserTab, css }

pub fn street_used(tab: BrowserTab) -> Text { tab.texts(css(".stretch b"))[0] }

pub fn has_tool(tab: BrowserTab) -> Bool { tab.attribute("Snowdrifts", "aria-pressed") == "true" }

pub fn has_card(tab: BrowserTab) -> Bool { tab.count(css(".companion")) == 1 }

pub fn has_no_drifts(tab: BrowserTab) -> Bool { tab.texts(css(".drifts button")) == ["Snowdrifts"] }

pub fn is_faded(tab: BrowserTab) -> Bool { tab.count(css("main.idle")) == 1 }

pub fn are_gates_as_new(tab: BrowserTab) -> Bool {
  tab.count(css(".gate[aria-label^=Block]")) == 5
    and tab.count(css(".gate[aria-label^=Open]")) == 12
}

pub fn report(tab: BrowserTab) -> Text { tab.texts(css("[role=status] .report")).join("|") }

pub fn refusal(tab: BrowserTab) -> Text { tab.texts(css("[role=status] .refusal")).join("|") }

// All that the panels and the notices say, and where the sliders stand.
pub fn readings(tab: BrowserTab) -> List<Text> {
  tab.texts(css(".title, .census, .dock, .companion, .notice"))
    + ["Extra walking accepted", "Time of the evening"].map(slider => tab.value(slider))
}

pub fn sentence(singers: Str, farther: Str, street: Str) -> Text {
  "{singers} singers go another way, {farther} on average, and {street} street is used."
}

pub fn is_within(box: BoundingBox, outer: BoundingBox, margin: F64 = 0) -> Bool {
  outer.x + margin <= box.x
    and box.x + box.width <= outer.x + outer.width - margin
    and outer.y + margin <= box.y
    and box.y + box.height <= outer.y + outer.height - margin
}
