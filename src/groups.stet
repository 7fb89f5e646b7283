// Listeners, sorted by a key into audiences that don't overlap and aren't empty.

import ./audiences { Audience, Diagram }

pub type Groups<K> = Map<K, Audience>

pub spec fn are_known<K: Key + Copy>(diagram: Diagram, groups: Groups<K>) -> Bool {
  every _, group in groups { diagram.knows(group) }
}

pub spec fn is_in<K: Key + Copy>(
  diagram: Diagram,
  groups: Groups<K>,
  key: K,
  listener: [Int],
) -> Bool {
  groups.get(key) is some(group) and diagram.includes(group, listener)
}

pub spec fn is_only_in<K: Key + Copy>(
  diagram: Diagram,
  groups: Groups<K>,
  key: K,
  listener: [Int],
) -> Bool {
  is_in(diagram, groups, key, listener)
    and every other: K { other == key or not is_in(diagram, groups, other, listener) }
}

pub spec fn is_in_none<K: Key + Copy>(
  diagram: Diagram,
  groups: Groups<K>,
  listener: [Int],
) -> Bool {
  every key: K { not is_in(diagram, groups, key, listener) }
}

// Each group is a part of `whole`, and isn't empty.
pub spec fn are_parts_of<K: Key + Copy>(
  diagram: Diagram,
  groups: Groups<K>,
  whole: Audience,
) -> Bool {
  every _, group in groups { group is not :nobody and diagram.is_within(group, whole) }
}

// Sorting the listeners again has brought in nobody new, and left no group empty.
pub spec fn is_regrouping<A: Key + Copy, B: Key + Copy>(
  before: Diagram,
  earlier: Groups<A>,
  diagram: Diagram,
  groups: Groups<B>,
) -> Bool {
  diagram.extends(before) and are_known(diagram, groups) and every whole: Audience {
    if before.knows(whole) and are_parts_of(before, earlier, whole) {
      are_parts_of(diagram, groups, whole)
    }
  }
}

// Puts the audience in the group for `key`.
pub fn add<K: Key + Copy>(
  edit diagram: Diagram,
  edit groups: Groups<K>,
  take key: K,
  audience: Audience,
) {
  require diagram.knows(audience)
  spec were_known = are_known(old diagram, old groups)
  claim diagram.extends(old diagram)
  claim if were_known { are_known(diagram, groups) }
  claim every listener: [Int] {
    every other: K {
      if were_known {
        is_in(diagram, groups, other, listener)
          == (is_in(old diagram, old groups, other, listener)
            or (other == old key and (old diagram).includes(audience, listener)))
      }
    }
  }

  claim every whole: Audience {
    if were_known
        and (old diagram).knows(whole)
        and are_parts_of(old diagram, old groups, whole)
        and (old diagram).is_within(audience, whole) {
      are_parts_of(diagram, groups, whole)
    }
  }

  if audience is :nobody { return }
  prove diagram.includes(audience, diagram.member(audience))

  // `get_or_insert` would copy a new key, and most are new.
  earlier = groups.get(key) else Audience.nobody
  groups.put(key, diagram.either(earlier, audience))
}

// Removes the audience from the groups, and returns its part of each.
pub fn take_out<K: Key + Copy>(
  edit diagram: Diagram,
  edit groups: Groups<K>,
  audience: Audience,
) -> Groups<K> {
  require diagram.knows(audience)
  spec were_known = are_known(old diagram, old groups)
  claim diagram.extends(old diagram)
  claim every _, group in result { diagram.knows(group) and diagram.is_within(group, audience) }
  claim if were_known { are_known(diagram, groups) }
  claim every listener: [Int] {
    every own: K {
      if were_known and is_only_in(old diagram, old groups, own, listener) {
        if (old diagram).includes(audience, listener) {
          is_only_in(diagram, result, own, listener) and is_in_none(diagram, groups, listener)
        } else {
          is_in_none(diagram, result, listener) and is_only_in(diagram, groups, own, listener)
        }
      }
    }
  }

  taken = parts_of(edit diagram, groups, audience)
  spec start = diagram
  for key, _ in taken {
    invariant diagram.extends(start) and diagram.extends(old diagram)
    invariant if were_known { are_known(diagram, groups) }
    invariant every listener: [Int] {
      every other: K {
        if were_known {
          is_in(diagram, groups, other, listener)
            == (is_in(old diagram, old groups, other, listener)
              and not ((old diagram).includes(audience, listener)
                and taken.has(other)
                and not _rest.has(other)))
        }
      }
    }

    left = diagram.without(groups[key], audience)
    if left is :nobody { _ = groups.swap_remove(key) } else { groups[key] = left }
  }

  taken
}

fn parts_of<K: Key + Copy>(
  edit diagram: Diagram,
  groups: Groups<K>,
  audience: Audience,
) -> Groups<K> {
  proved require diagram.knows(audience)
  spec were_known = are_known(old diagram, groups)
  claim diagram.extends(old diagram)
  claim every _, group in result { diagram.knows(group) and diagram.is_within(group, audience) }
  claim every listener: [Int] {
    every own: K {
      if were_known and is_only_in(old diagram, groups, own, listener) {
        if (old diagram).includes(audience, listener) {
          is_only_in(diagram, result, own, listener)
        } else {
          is_in_none(diagram, result, listener)
        }
      }
    }
  }

  var found = Groups<K>()
  for key, group in groups {
    invariant diagram.extends(old diagram)
    invariant every _, each in found { diagram.knows(each) and diagram.is_within(each, audience) }
    invariant every listener: [Int] {
      every other: K {
        if were_known {
          is_in(diagram, found, other, listener)
            == (is_in(old diagram, groups, other, listener)
              and (old diagram).includes(audience, listener)
              and not _rest.has(other))
        }
      }
    }

    reached = diagram.both(group, audience)
    if reached is not :nobody { found[key] = reached }
    if reached == audience { break }  // Groups don't overlap, so the rest have none of it.
  }

  found
}
