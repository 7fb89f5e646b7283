// Shows that every audience but `:nobody` has a listener, by finding one.

part of audiences

// Each fork leads to someone, and only to forks that come later in the order.
spec fn are_ordered(forks: [Fork]) -> Bool {
  every at, fork in forks {
    is_among(fork.below, at)
      and is_among(fork.above, at)
      and is_ordered(forks, fork)
      and (fork.below is not :nobody or fork.above is not :nobody)
  }
}

spec fn with_option(listener: [Int], rank: Position, option: Int) -> [Int] {
  range_list(0, max(listener.size, rank + 1))
    .map(at => if at == rank { option } else { option_of(listener, at) })
}

spec fn member_of(forks: [Fork], audience: Audience) -> [Int] {
  decreases forks.size
  claim result.size <= 1 << 48
  claim every option in result { -1 <= option < 1 << 48 }

  :fork(at) = audience else return []
  fork = forks.get(at) else return []
  if fork.below is :nobody {
    rest = member_of(forks[..at], fork.above)
    with_option(rest, fork.rank, max(option_of(rest, fork.rank), fork.split))
  } else {
    with_option(member_of(forks[..at], fork.below), fork.rank, fork.split - 1)
  }
}

// An audience can't tell two listeners apart by anything that comes before its top fork.
proof fn ignores_earlier_forks(
  forks: [Fork],
  audience: Audience,
  rank: Int,
  split: Int,
  a: [Int],
  b: [Int],
) {
  require are_ordered(forks), starts_from(forks, audience, rank, split)
  require every later: Position {
    if later > rank { option_of(a, later) == option_of(b, later) }
  }

  require option_of(a, rank) == option_of(b, rank)
    or (option_of(a, rank) < split and option_of(b, rank) < split)
  decreases forks.size
  claim leads_in(forks, audience, a) == leads_in(forks, audience, b)

  if audience is :fork(at) and at < forks.size {
    ignores_earlier_forks(forks[..at], forks[at].side_of(a), rank, split, a, b)
  }
}

proof fn member_is_in(forks: [Fork], audience: Audience) {
  require are_ordered(forks), is_among(audience, forks.size), audience is not :nobody
  decreases forks.size
  claim leads_in(forks, audience, member_of(forks, audience))

  if audience is :fork(at) {
    fork = forks[at]
    side = if fork.below is :nobody { fork.above } else { fork.below }
    rest = member_of(forks[..at], side)
    found = member_of(forks, audience)
    member_is_in(forks[..at], side)
    if fork.below is :nobody {
      ignores_earlier_forks(forks[..at], side, fork.rank, fork.split + 1, rest, found)
    } else {
      ignores_earlier_forks(forks[..at], side, fork.rank + 1, 0, rest, found)
    }
  }
}
