import server/scenarios { kill, start }
import ./main { play }
import ./newsroom { board_for, busy_day, enter, open_voting, reword, start_today, vote }

fn skipped_for(reasons: [(Limit, List<Int>)], votes_short: Int) -> Standing {
  :skipped(Explanation {
    reasons: reasons.map(((limit, slots)) => Reason { limit, slots }),
    votes_short,
  })
}

test "each story has a slot, or the slots of those that crowded it out" with scenarios {
  play(() => {
    board = board_for(busy_day().editor)
    expect board.voter_count == 4
    expect board.stories.map(it => (Text(it.details.headline), it.voters.size, it.standing)) == [
      ("Budget passes", 4, :selected(1)),
      ("Mayor resigns", 3, :selected(2)),
      ("Recount ordered", 3, skipped_for([(:topic, [1, 2])], 1)),
      ("Comet sighted", 2, :selected(3)),
      ("Cup final tonight", 2, skipped_for([(:source, [1, 3])], 1)),
      ("Museum reopens", 1, :selected(4)),
      (
        "Poll tightens",
        1,
        skipped_for([(:topic, [1, 2]), (:source, [1, 3]), (:page, [1, 2, 3, 4])], 2),
      ),
      ("Ferry fares rise", 0, skipped_for([(:page, [1, 2, 3, 4])], 1)),
    ]
  })
}

test "the earliest story wins a tie, even after an edit or a restart" with scenarios {
  play(() => {
    editor = start_today(Limits { slots: 1, per_topic: 1, per_source: 1 })
    first = enter(editor, "Zoo reopens", "Local", "Herald")
    kill()
    start([])
    second = enter(editor, "Airport closes", "Travel", "Post")
    reword(editor, first, details => { details.headline = "Zoo opens again" })
    open_voting(editor)
    for id in [second, copy first] { vote(editor, id) }
    lead = copy board_for(editor).stories[0]
    expect lead.id == first and lead.standing == :selected(1)
  })
}

test "a source can't get round its limit by another spelling" with scenarios {
  play(() => {
    editor = start_today(Limits { slots: 4, per_topic: 4, per_source: 1 })
    _ = enter(editor, "Rates rise", "Economy", "Sky News")
    _ = enter(editor, "Rents fall", "Housing", "SKY\u{200b}news ")
    expect board_for(editor).stories[1].standing == skipped_for([(:source, [1])], 1)
  })
}
