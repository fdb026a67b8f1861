import test_tabs { BrowserTab, open_tab }

pub fn open_with(policy: Str) -> BrowserTab {
  tab = open_tab("/")
  tab.type("Policy", "")
  tab.paste("Policy", policy)
  tab
}

// The first refuses an object only as an object, the second only as a frame, and the third both
// ways.
pub const object_policies = """
  Content-Security-Policy: object-src 'none'
  Content-Security-Policy: frame-src 'self'
  Content-Security-Policy-Report-Only: default-src 'self'
  """

pub const frames_note =
  "This opens frames too, since an object that isn't a picture is also tested as a frame."

// This gets every warning that a paste can.
pub const doubtful_paste = """
  <head><div></div><meta http-equiv="Content-Security-Policy" content="font-src 'none'">
  Header set Content-Security-Policy "default-src 'nonce-$id'"
  Header edit Content-Security-Policy a b
  Header set Content-Security-Policy-Report-Only $csp
  """

// If the page is expected to ask first, this agrees.
pub fn copied_link(tab: BrowserTab, is_asked: Bool = false) -> Text {
  tab.click("Copy link")
  if is_asked { tab.click("Copy anyway") }
  tab.copied() else panic("nothing was copied")
}
