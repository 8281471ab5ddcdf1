// Ways for the page tests to open the page on a project whose numbers are known.
import json
import test_tabs { BrowserTab, css, open_tab }
import ./farm { Farm }
import ./plan { Plan }
import ./project { Project }

pub fn open_with(farm: Farm, plan: Plan) -> BrowserTab {
  tab = open_tab("/")
  tab.store(:local, "project", json.encode(Project { farm, plan }))
  tab.reload()
  tab
}

pub fn clock(tab: BrowserTab) -> Text { tab.texts(css(".clock")).join("") }
