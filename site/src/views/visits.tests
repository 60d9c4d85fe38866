// Helpers for the page tests.
import json
import test_tabs { BrowserTab, css, open_blank_tab }
import ../rules/plans { Plan }
import ../rules/timbers { Placement }

// Opens the page as if this plan had been saved on an earlier visit.
pub fn open_with(plan: Plan) -> BrowserTab {
  tab = open_blank_tab()
  tab.store(:local, "plan", json.encode(plan))
  tab.visit("/")
  tab
}

pub fn saved(tab: BrowserTab) -> Plan {
  json.try_decode<Plan>(tab.stored(:local, "plan") else "") else panic("no plan is saved")
}

pub fn saved_place(tab: BrowserTab, number: Int) -> Placement? {
  (saved(tab).order.find(number) else panic("no timber has this number")).place
}

pub fn verdict(tab: BrowserTab) -> List<Text> { tab.texts(css(".verdict li")) }

// How many timbers pass, and the yield.
pub fn progress(tab: BrowserTab) -> List<Text> { tab.texts(css("#passing, #yield")) }

pub fn chip(number: Int) -> Text { css("#chip-{number}") }
