// Reads figures and drawings back from the page.
import test_tabs { BrowserTab, css }

pub fn time_shown(tab: BrowserTab) -> Text { tab.texts(css(".time"))[0] }

// Where each bar inside an element starts and ends, in minutes.
pub fn bars(tab: BrowserTab, within: Str) -> List<(Int, Int)> {
  List.filled_by(tab.count(css("{within} rect")), index => {
    bar = css("{within} rect:nth-of-type({index + 1})")
    from = number(tab, bar, "x")
    (from, from + number(tab, bar, "width"))
  })
}

// What the chart says that a cage sang on one day.
pub fn sung(tab: BrowserTab, day: Int, place: Int) -> List<(Int, Int)> {
  bars(tab, ".log [data-day='{day}'] .sung.cage-{place}")
}

// The same, for each of the six cages.
pub fn songs(tab: BrowserTab, day: Int) -> List<List<(Int, Int)>> {
  List.filled_by(6, place => sung(tab, day, place))
}

fn number(tab: BrowserTab, target: Str, attribute: Str) -> Int {
  tab.attribute(target, attribute)?.to_int() else panic("{target} has no number for {attribute}")
}

// Who is in each jar, with a dash for an empty one.
pub fn jars(tab: BrowserTab) -> Text {
  tab.texts(css(".jar b, .jar .unused p")).join(" ").replace("Empty jar", "-")
}

pub fn cages(tab: BrowserTab) -> Text { tab.texts(css(".cage .name")).join(" ") }

pub fn nymphs(tab: BrowserTab) -> Text { tab.texts(css(".nymphs b")).join(" ") }

// Who is in the cages, the jars and the trays.
pub fn everyone(tab: BrowserTab) -> List<Text> { [cages(tab), jars(tab), nymphs(tab)] }

pub fn ticked(tab: BrowserTab) -> List<Text> { tab.texts(css(".mate:has(:checked) b")) }

// What's said under a tray's eggs or nymphs.
pub fn caption(tab: BrowserTab, kind: Str) -> Text { tab.texts(css(".{kind}-tray .caption"))[0] }

pub fn chosen(tab: BrowserTab) -> Text { tab.texts(css(".portrait h2"))[0] }

// The chosen cage's shade, and then its lamp.
pub fn settings(tab: BrowserTab) -> List<Text> { tab.texts(css(".setting")) }

pub fn lamp(tab: BrowserTab) -> Text { settings(tab)[1] }

// What the panel says of the hours that the lamps have between them.
pub fn limit_text(tab: BrowserTab) -> Text { tab.texts(css(".spare"))[0] }

// The name at the top of the panel, and what it's credited with.
pub fn heard(tab: BrowserTab) -> Text { "{chosen(tab)}: {tab.texts(css(".portrait dd"))[3]}" }

// What the top bar says has just happened.
pub fn news(tab: BrowserTab) -> Text { tab.texts(css(".bulletin")).join("") }

// Each toast's words, without its button.
pub fn notices(tab: BrowserTab) -> List<Text> {
  tab.texts(css(".toast")).map(text => text.replace(" ×", ""))
}

pub fn has_dialog(tab: BrowserTab) -> Bool { tab.count(css("dialog")) > 0 }

// The open question and then its detail, or nothing.
pub fn question(tab: BrowserTab) -> List<Text> { tab.texts(css("dialog > h2, dialog > p")) }

pub fn is_listening(tab: BrowserTab) -> Bool {
  label = tab.texts(css(".play"))
  expect label == ["Listen"] or label == ["Pause"]
  label == ["Pause"]
}

// Enough of the page to tell two games apart. Each tab has its own chosen cage, so this first
// chooses cage 1.
pub fn game_shown(tab: BrowserTab) -> List<Text> {
  tab.click(css(".cage.cage-0"))
  tab.texts(css(".time, .cage .name, .jar b, .portrait dd, .setting, .total, .clutch .caption"))
}
