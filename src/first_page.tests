// The example in README.md, step by step.
import test_tabs { css, open_tab }
import server/scenarios
import ./account { sign_in_by_form }
import ./main { play }
import ./stories { fill_in }

test "a newcomer publishes a page on which a limit skips one story" with scenarios, test_tabs {
  play(() => {
    tab = open_tab("/")
    tab.click("Newsroom")
    sign_in_by_form(tab, "admin", "a-password")

    tab.click("Start an edition")
    tab.type("Slots on the page", "3")
    tab.type("Most for one topic", "1")
    tab.type("Most for one source", "2")
    tab.click("Start")

    for (headline, topic, source) in [
      ("Mayor arrested", "Politics", "Post"),
      ("Budget passes", "Politics", "Wire"),
      ("Rates rise", "Economy", "Wire"),
      ("Cup final", "Sport", "Post"),
    ] {
      fill_in(tab, headline, topic, source)
      tab.click("Enter story")
    }

    tab.click("Open voting")
    tab.click("Lock the limits and open voting")

    for headline in ["Budget passes", "Cup final"] { tab.click("Vote for {headline}") }
    expect tab.texts(css(".skipped h3")) == ["Mayor arrested"]
    expect tab.texts(css(".explanation p, .explanation a")) == [
      "The topic Politics is at its limit. Its one slot went to:",
      "Budget passes",
      "As things stand, it needs 1 more vote to run.",
    ]

    for button in ["Preview and publish", "Publish this page", "Publish"] { tab.click(button) }
    expect open_tab("/", browser: "visitor").texts(css("article h2"))
      == ["Budget passes", "Cup final", "Rates rise"]
  })
}
