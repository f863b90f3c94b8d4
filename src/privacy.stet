// Proves that what a visitor reads depends only on the published pages, their notes and the time.
// Nothing calls this code. rules.stet proves what a page holds: the details of the stories that
// ran, how many were withheld, and the limits. paper.stet proves what's shown of a story that has
// notes.
import time { Date }
import server/backend { Now, User }
import ./paper { Archive, Corrections, Issue }
import ./state { State }

// Every query that a visitor may call, with its arguments. Add a case for each new one.
pub type Request = latest | on_day(Date) | archive(before: Date?) | corrections(before: Text?)

type Reply = issue(Issue?) | archive(Archive) | corrections(Corrections)
type Outcome<E> = replied(Reply) | refused(E)

fn reply_to(visitor: User?, db: State, now: Now, request: Request) -> Reply {
  match request {
    :latest => :issue(paper.latest(visitor, db, now))
    :on_day(day) => :issue(paper.on_day(visitor, db, day))
    :archive(before) => :archive(paper.archive(visitor, db, before))
    :corrections(before) => :corrections(paper.corrections(visitor, db, before))
  }
}

fn outcome_of<E>(ask: fn() -> Reply fails E) -> Outcome<E> {
  :replied(ask() catch refusal { return :refused(refusal) })
}

// `other` may have any names, editions, stories, votes and signatures at all, and so may any table
// that's added later. `fails nothing` makes sure that a refusal is compared too.
pub fn visitors_see_only_published_pages(
  db: State,
  edit other: State,
  visitor: User?,
  now: Now,
  request: Request,
) -> ProofOnly<Bool> fails nothing {
  claim result

  other.front_pages = copy db.front_pages
  other.notes = copy db.notes
  here = outcome_of(() => reply_to(visitor, db, now, request))
  there = outcome_of(() => reply_to(visitor, other, now, request))
  proof_only(identical(here, there))
}
