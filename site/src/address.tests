import test_tabs { BrowserTab, css, open_tab, wait }
import ./helpers { drawn_frames, nine_moved, reading_of, text_of }

with test_tabs

test "a plan outlasts a reload, and its link opens the same plan for someone else" {
  set_time_limit(120s)
  tab = open_tab("/")
  tab.click("B1")
  tab.type("Price", "900")
  tab.press_in("Sheet grid", "left")
  shown = (drawn_frames(tab), text_of(tab, ".headline"))
  tab.click("Copy link")
  expect tab.is_visible("Copied a link to this plan.")
  expect (tab.copied() else "").ends_with(tab.address())
  tab.reload()
  expect (drawn_frames(tab), text_of(tab, ".headline")) == shown
  friend = open_tab(tab.address(), browser: "friend")
  expect (drawn_frames(friend), text_of(friend, ".headline")) == shown
}

test "a plan outlasts a reload when the address has a doubled slash" {
  tab = open_tab("/.//")
  tab.type("Price", "900")
  tab.reload()
  expect tab.value("Price") == "900"
}

test "after going back from a fragment, the link that's copied is to the plan that's shown" {
  tab = open_tab("/?price=800")
  tab.visit("{tab.address()}#accounts")
  tab.type("Price", "900")
  tab.back()
  tab.click("Copy link")
  expect tab.value("Price") == "900" and (tab.copied() else "").contains("&price=900&")
}

const damage_notice =
  "Part of this link couldn't be used, so this may not be the plan that was sent."

const cut_short = "/?discount=40&{nine_moved}".replace("landscape", "landsca")

fn damage_notices(tab: BrowserTab) -> Int { tab.count(css(".toast"), showing: damage_notice) }

test "a link that's cut short has a notice, which stays until it's dismissed" {
  set_time_limit(120s)
  tab = open_tab(cut_short)
  expect tab.count(css(".frame")) == 11 and text_of(tab, "#verdict b") == "15,523 copies"
  tab.set_frame_rate(4)
  wait(1m)
  tab.type("Price", "900")
  expect tab.is_visible(damage_notice) and damage_notices(tab) == 1
  tab.click("Dismiss")
  tab.click("Start over")
  tab.click("Undo")
  expect damage_notices(tab) == 0
}

test "a damaged link has one notice, and the link that's copied from it has none" {
  set_time_limit(120s)
  links: List<(Text, Int, Text)> = [
    (cut_short, 11, "15,523 copies"),
    ("/?discount=33&scale=7", 11, "9,314 copies"),
    ("/?grid=fitted&{nine_moved}", 9, "7,620 copies"),
    ("/?price=750" + "&sheet=90000,90000,portrait".repeat(21), 31, "26,247 copies"),
  ]
  (address, sheets, copies) = links[each(0..links.size)]
  tab = open_tab(address)
  expect tab.count(css(".frame")) == sheets and text_of(tab, "#verdict b") == copies
  expect damage_notices(tab) == 1
  tab.click("Copy link")
  expect (tab.copied() else "").ends_with(tab.address())
  friend = open_tab(tab.address(), browser: "friend")
  expect drawn_frames(friend) == drawn_frames(tab) and damage_notices(friend) == 0
}

test "a link with a discount that isn't offered gives the opening plan" {
  tab = open_tab("/?discount={each("33", "65", "-5", "half")}")
  expect reading_of(tab, "Shops' discount") == "0%, leaving £7.50 a copy"
    and tab.is_disabled("Start over")
  expect text_of(tab, "#verdict") == "The series breaks even at 9,314 copies."
}

test "a link has no notice for a setting that's absent, or a name that the page doesn't know" {
  set_time_limit(120s)
  (address, copies) = each(
    ("/", "9,314 copies"),
    ("/?discount=40&{nine_moved}", "14,112 copies"),
    ("/?price=800&utm_source=mail", "8,732 copies"),
  )
  tab = open_tab(address)
  expect text_of(tab, "#verdict b") == copies and tab.count(css(".toast")) == 0
}

test "whichever entry of a link that the page wrote is spoilt, the page says so" {
  set_time_limit(5m)
  tab = open_tab(each("/?grid=fitted", "/?{nine_moved}"))
  entries = tab.address().split('&').list()
  expect entries.size > 10
  for at in 0..entries.size {
    var spoilt: List<Text> = entries.map(entry => "{entry}")
    spoilt[at].add("z")
    tab.visit(spoilt.join("&"))
    expect damage_notices(tab) == 1
  }

  tab.reload()
  expect damage_notices(tab) == 0
}
