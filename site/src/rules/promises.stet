// The spec's rules, as someone who watches a family would put them. They speak only of what a whole
// tick does, so they still have to hold if `Family.step` and its claims are changed together.
import ./bird { Bird, Clue }
import ./choice
import ./family { Family }
import ./fog { Fog }
import ./senses { Prowler }

fn stepped(covey: Family, mist: Fog, fox: Prowler) -> Family {
  var next = covey
  next.step(mist, fox)
  next
}

// A bird steers by what it knows. Wherever its relatives and the fox really are, and however the
// fog lies, it does the same thing and ends in the same place. Only its news can differ.
pub proof fn a_bird_steers_by_what_it_knows(
  one: Family,
  other: Family,
  rank: Size,
  mists: (Fog, Fog),
  foxes: (Prowler, Prowler),
) {
  require rank < one.birds.size == other.birds.size
  require one.birds[rank] == other.birds[rank] and one.home == other.home and one.now == other.now

  claim if stepped(one, mists.0, foxes.0) returns first
      and stepped(other, mists.1, foxes.1) returns second {
    first.birds[rank]
      == Bird { ..second.birds[rank], clues: first.birds[rank].clues, fox: first.birds[rank].fox }
  }
}

// Nor does the end of a search tell a bird anything, since by then it's looking at every relative.
pub proof fn no_search_ends_for_an_unseen_relative(covey: Family, mist: Fog, fox: Prowler) {
  require covey.home is none

  claim if stepped(covey, mist, fox) returns next and next.home is not none {
    every member in next.birds {
      every rank, relative in next.birds {
        member.clues[rank] == Clue { at: relative.at, when: next.now, sense: :seen }
      }
    }
  }
}

// If a bird calls or answers, then so does the same bird when it believes the fox to be farther
// off, or knows of none. That's so wherever the fox and its relatives really are.
pub proof fn a_nearer_fox_never_draws_a_call(
  wary: Family,
  easy: Family,
  rank: Size,
  mist: Fog,
  fox: Prowler,
  other_fox: Prowler,
) {
  require rank < wary.birds.size == easy.birds.size
  require wary.home == easy.home and wary.now == easy.now
  require easy.birds[rank] == Bird { ..wary.birds[rank], fox: easy.birds[rank].fox }
  require if easy.birds[rank].known_fox(easy.now) is some(far) {
    wary.birds[rank].known_fox(wary.now) is some(near)
      and wary.birds[rank].at.distance_squared(near) <= wary.birds[rank].at.distance_squared(far)
  }

  claim if stepped(wary, mist, fox) returns first
      and stepped(easy, mist, other_fox) returns second {
    if first.birds[rank].act is :call | :answer { second.birds[rank].act is :call | :answer }
  }

  choice.a_nearer_fox_never_draws_a_call(
    wary.birds[rank],
    easy.birds[rank].fox,
    wary.home,
    wary.now,
  )
}

// No bird gives itself away to a fox that it has placed within 6 m in the last ten seconds.
pub proof fn silent_beside_the_fox(covey: Family, rank: Size, mist: Fog, fox: Prowler) {
  require rank < covey.birds.size
  require covey.birds[rank].fox is some(clue)
    and covey.now - clue.when <= 100
    and covey.birds[rank].at.distance_squared(clue.at) <= 600 * 600

  claim if stepped(covey, mist, fox) returns next { next.birds[rank].act is not :call | :answer }
}
