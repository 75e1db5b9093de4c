import test_tabs { BrowserTab, css, open_tab }

pub fn open_example(title: Str) -> BrowserTab {
  tab = open_tab("/")
  tab.click("Start from")
  tab.click(title)
  tab
}

pub fn problems(tab: BrowserTab) -> List<Text> { tab.texts(css(".problem strong")) }

pub fn enter(tab: BrowserTab, field: Str, text: Str) {
  tab.type(field, text)
  tab.press("enter")
}
