// Puts a session in a browser's storage, and reads it back, for the page tests to share.
import json
import test_tabs { BrowserTab, open_blank_tab }
import ./generator { Recipe }
import ./progress { Progress }
import ./saved { Saved }

pub const session_key = "session"

pub fn stored_text(tab: BrowserTab) -> Text? { tab.stored(:local, session_key) }

// Where text that couldn't be read is kept, once it has been saved over.
pub fn unread_text(tab: BrowserTab) -> Text? { tab.stored(:local, "{session_key}.unread") }

pub fn stored_session(tab: BrowserTab) -> Saved {
  json.try_decode<Saved>(stored_text(tab) else "") else Saved {}
}

// An open page hears of it as it would of another tab's save, unless `is_heard` is false.
pub fn store_text(tab: BrowserTab, text: Str, is_heard: Bool = true) {
  tab.store(:local, session_key, text, is_heard: is_heard)
}

pub fn store_session(tab: BrowserTab, saved: Saved, is_heard: Bool = true) {
  store_text(tab, json.encode(saved), is_heard: is_heard)
}

// Stores a session that has this chart on its desk, and every skill at the chart's level.
pub fn store_chart(tab: BrowserTab, recipe: Recipe) {
  rung = Int(recipe.crowding)
  progress = Progress { flat: rung, opposite: rung, spacing: rung, parallel: rung }
  store_session(tab, Saved { progress, recipe })
}

// Opens the page in a browser that has this text stored.
pub fn open_stored(text: Str, address: Str = "/") -> BrowserTab {
  tab = open_blank_tab()
  store_text(tab, text)
  tab.visit(address)
  tab
}

// Opens the page with this chart on the desk.
pub fn open_chart(recipe: Recipe, width: Int = 1280) -> BrowserTab {
  tab = open_blank_tab()
  tab.resize(width, 800)
  store_chart(tab, recipe)
  tab.visit("/")
  tab
}
