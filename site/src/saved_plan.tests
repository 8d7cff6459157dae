// How the page tests write and read the plan that's saved in the browser.
import json
import test_tabs { BrowserTab, open_blank_tab }
import ./rules/plan { Plan }

const slot = "plan"

// The page hears of it as it would of another tab's save.
pub fn save(tab: BrowserTab, plan: Plan) { save_text(tab, json.encode(plan)) }

pub fn save_text(tab: BrowserTab, text: Str) { tab.store(:local, slot, text) }

// A tab that's frozen, or in the back/forward cache, isn't told of another's save.
pub fn save_unheard(tab: BrowserTab, plan: Plan) {
  tab.store(:local, slot, json.encode(plan), is_heard: false)
}

pub fn open_with(plan: Plan) -> BrowserTab { open_with_text(json.encode(plan)) }

pub fn open_with_text(text: Str) -> BrowserTab {
  tab = open_blank_tab()
  save_text(tab, text)
  tab.visit("/")
  tab
}

pub fn saved_text(tab: BrowserTab) -> Text? { tab.stored(:local, slot) }

// This is none if nothing has been saved. It isn't mended, as a plan that the page reads is.
pub fn saved_plan(tab: BrowserTab) -> Plan? { json.decode<Plan>(try saved_text(tab)) }

// The very text of that plan is saved, and nothing besides.
pub fn expect_saved(tab: BrowserTab, plan: Plan) { expect saved_text(tab) == json.encode(plan) }

// What the page puts aside when it replaces a plan that it couldn't read.
pub fn unread_text(tab: BrowserTab) -> Text? { tab.stored(:local, "{slot}.unread") }
