// Words that read the same count as the same, and those that don't, don't.
import calls { Edit }
import test_tabs { css, open_tab }
import server/scenarios { TestClient, anonymous }
import ./account
import ./main { play }
import ./newsroom {
  board_for, correct, correct_source, curator, dispute, enter, open_voting, publish, retract,
  reword, start_today, today,
}
import ./paper
import ./records { Limits }

with scenarios, test_tabs

const one_per_source = Limits { slots: 6, per_topic: 6, per_source: 1 }

test "a hidden character or another kind of quotation mark gets a source no second share" {
  play(() => {
    (edie, ann) = (start_today(one_per_source), curator("Ann"))
    for i, source in ["Wire", "Wire\u{fffc}", `"Ведомости"`, "«Ведомости»", "'Ведомости'"] {
      _ = enter(ann, "Story {i + 1}", "World", source)
    }

    expect board_for(ann).stories.map(it => Text(it.details.source))
      == ["Wire", "Wire", `"Ведомости"`, `"Ведомости"`, `"Ведомости"`]
    open_voting(edie)
    publish(edie)
    expect open_tab("/", browser: "visitor").texts(css("article h2")) == ["Story 1", "Story 3"]
  })
}

test "U+FFFC alone fills in nothing, and doesn't make a name free" {
  play(() => {
    (edie, bo, blank) = (start_today(), curator("Bo"), "\u{fffc}")
    expect enter(bo, blank, "World", "Wire") fails e and e.message == "Enter a headline."
    expect enter(bo, "Cup final", blank, "Wire") fails e and e.message == "Enter a topic."
    expect enter(bo, "Cup final", "World", blank) fails e and e.message == "Enter a source."
    for (name, refusal) in [("", "Enter a name."), ("Edie", "That name is taken.")] {
      renaming = Server.account.rename(Edit.of("Bo", "{name}{blank}"))
      expect bo.send(renaming) fails e and e.message == refusal
    }

    _ = enter(bo, "Cup final", "Sport", "Post")
    expect dispute(edie, "Cup final", blank) fails e and e.message == "Enter a reason."
    open_voting(edie)
    publish(edie)
    expect correct(edie, "Cup final", blank, "A slip") fails e and e.message == "Enter a headline."
    expect correct_source(edie, "Cup final", blank, "A slip") fails e
      and e.message == "Enter a source."
    expect correct(edie, "Cup final", "Cup off", blank) fails e and e.message == "Enter a reason."
    expect retract(edie, "Cup final", blank) fails e and e.message == "Enter a reason."
  })
}
