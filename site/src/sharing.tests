import test_tabs { css, wait }
import ./ear { SilentSpeaker, heard }
import ./player { caption, friends_link, marked_beats, open_page }
import ./speaker { Speaker }

with test_tabs, Speaker = SilentSpeaker {}

test "a link opens its round, which can be heard and passed on" {
  tab = open_page(address: friends_link)
  expect caption(tab) == "Everyone came home together on beat 4. The round has no clash."
  tab.click("Copy link")
  expect tab.copied() is some(copied)
    and copied.starts_with("http")
    and copied.ends_with(friends_link.replace("=", "=n36_"))
  tab.click("Listen")
  wait(6s)
  expect heard(:martin) == ["55 at 1.50", "stop at 2.19", "51 at 2.25", "stop at 4.50"]
}

test "a new round leaves the link and its setup behind" {
  tab = open_page(address: friends_link)
  tab.click("New round")
  expect tab.address() == "/" and tab.is_visible("4 beats apart")
}

test "a broken link says so, and leaves the page ready to play" {
  tab = open_page(address: friends_link[..30])
  expect tab.has_text(css(".toast"), "couldn't be read")
  expect caption(tab).starts_with("Play any key")
}

test "a link's phrase is spelled in its own scale, rests and all, and is what's sung" {
  tab = open_page(address: "/#round=80-1-1-8-16-0_4-0-220_1-0-8-6-6-4")
  expect tab.texts(css(".phrase")) == ["– sol me me do"]
  expect tab.texts(css(".syllable")).join(" ") == "sol le te do re me fa sol le te do"
  tab.click("Listen")
  wait(7s)
  expect heard(:player).filter(change => not change.starts_with("stop"))
    == ["60 at 0.00", "67 at 1.50", "63 at 2.25", "63 at 3.00", "60 at 3.75"]
}

test "an old link keeps its ending though the birds clash in it, and says where they do" {
  tab = open_page(address: "/#round=80-4-0-2-16-0_8-0-160-9-80-160-7-80-160_4-4-1-2-1-2-3-4-3-4")
  expect tab.texts(css(".phrase")) == ["do sol la sol la ti do ti do"]
  expect caption(tab) == "Everyone came home together on beat 13. The round has a clash on 1 beat."
  expect marked_beats(tab) == [11]
}

test "a finished round counts each beat of a held clash once, however many voices are in it" {
  tab = open_page(address: "/#round=80-1-0-4-16-0_7-0-1440_10-8-6-5-4")
  expect caption(tab).ends_with("The round has a clash on 6 beats.")
  expect marked_beats(tab) == [2, 3, 4, 5, 6, 7]
}

test "a copied link opens the same round, and is refused without its last few characters" {
  tab = open_page(
    address: "/#round=80-4-0-8-16-0_4-0-160-8-80-160-8-80-160-4-80-160-6-80-160-8-80-160_7-6-4-4-3-2-1-4-3-2-4"
  )
  expect caption(tab).starts_with("Everyone came home together on beat 17.")
  tab.click("Copy link")
  (_, some(text)) = (tab.copied() else "").cut('=') else panic("the link is copied")
  expect open_page(address: "/#round={text}").screen().lines()[1..]
    == tab.screen().lines()[1..].filter(line => not line.contains("is copied"))

  cut = open_page(address: "/#round={text[..text.size - each(1, 8, text.size)]}")
  expect cut.has_text(
    css(".toast"),
    "The round in this link couldn't be read. It may have been cut short.",
  )
  expect caption(cut).starts_with("Play any key")
}

test "a link opens its finished round, but not with anything added to its end" {
  whole = "/#round=n63_80-4-0-8-16-0_4-0-160-5-80-160-6-80-160_4-6-5-4-3-1-2-1-3-4-5-4"
  tab = open_page(address: whole)
  expect tab.has_text(css(".toast"), "This link holds a round. Press Listen to hear it.")
  expect tab.texts(css(".phrase")) == ["mi re do ti sol la sol ti do re do"]
  expect caption(tab) == "Everyone came home together on beat 15. The round has no clash."

  longer = open_page(address: whole + each(".", ")", "4", "-4"))
  expect longer.has_text(
    css(".toast"),
    "The round in this link couldn't be read. It may have been cut short.",
  )
  expect caption(longer).starts_with("Play any key")
}
