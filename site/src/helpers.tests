import test_tabs { BrowserTab, open_tab }

pub fn open_with(policy: Str) -> BrowserTab {
  tab = open_tab("/")
  tab.type("Policy", "")
  tab.paste("Policy", policy)
  tab
}
