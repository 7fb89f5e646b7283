// The terms and lemmas behind expand.stet's claims.

part of expand

// The expansion is for just the script's listeners, and has brought each to the passage at `at`.
spec fn Expansion.follows(self, script: Script, at: Int) -> Bool {
  0 <= at <= script.passages.size and every listener: [Int] {
    @diagram.includes(@context.possible, listener) == script.allows(listener)
      and if script.allows(listener) { @is_on_track(script.passages, at, listener) }
  }
}

// The steps so far, the listener's draft and the passages from `at` on make up their whole script.
spec fn Expansion.is_on_track(self, passages: [Passage], at: Int, listener: [Int]) -> Bool {
  0 <= at <= passages.size and any draft: List<Piece> {
    is_only_in(@diagram, @drafts, draft, listener)
      and heard(@plan.steps, listener) + still_to_play(draft, passages[at..], listener)
        == scripted(passages, listener)
  }
}

// Since `before`, the audience have been played their drafts, and the others nothing.
spec fn Expansion.has_played(self, before: Expansion, audience: Audience) -> Bool {
  @diagram.extends(before.diagram)
    and @context.possible == before.context.possible
    and every listener: [Int] {
      every own: List<Piece> {
        if is_only_in(before.diagram, before.drafts, own, listener) {
          heard(@plan.steps, listener)
            == heard(before.plan.steps, listener)
              + if before.diagram.includes(audience, listener) { clips_of(own) } else { [] }
        }
      }
    }
}

// Since `before`, the audience have read the content, and the others nothing.
spec fn Expansion.has_read(self, before: Expansion, audience: Audience, content: Content) -> Bool {
  @has_played(before, if content is :cut { audience } else { :nobody }) and every listener: [Int] {
    every own: List<Piece> {
      if is_only_in(before.diagram, before.drafts, own, listener) {
        has_advanced(@diagram, @drafts, own, audience, content, listener)
      }
    }
  }
}

// The listener had the draft `own`, and has now read the content if they're in the audience.
spec fn has_advanced(
  diagram: Diagram,
  drafts: Drafts,
  own: [Piece],
  audience: Audience,
  content: Content,
  listener: [Int],
) -> Bool {
  any draft: List<Piece> {
    is_only_in(diagram, drafts, draft, listener)
      and draft
        == if diagram.includes(audience, listener) { after_reading(own, content) } else { own }
  }
}

// Nobody outside the group has been added or moved, and no draft has been left without listeners.
spec fn adds_only(
  before: Diagram,
  earlier: Drafts,
  diagram: Diagram,
  drafts: Drafts,
  group: Audience,
) -> Bool {
  diagram.extends(before)
    and are_known(diagram, drafts)
    and (every whole: Audience {
      if before.knows(whole)
          and are_parts_of(before, earlier, whole)
          and before.is_within(group, whole) {
        are_parts_of(diagram, drafts, whole)
      }
    })
    and every listener: [Int] {
      every key: List<Piece> {
        before.includes(group, listener)
          or is_in(diagram, drafts, key, listener) == is_in(before, earlier, key, listener)
      }
    }
}

// Those who meet a passage's condition read it, and then everyone is at the next.
proof fn moves_on(
  before: Expansion,
  after: Expansion,
  audience: Audience,
  script: Script,
  at: Int,
) {
  require 0 <= at < script.passages.size, before.follows(script, at)
  require before.diagram.knows(audience),
    after.has_read(before, audience, script.passages[at].content)
  require every listener: [Int] {
    before.diagram.includes(audience, listener) == script.passages[at].when.is_met(listener)
  }

  claim after.follows(script, at + 1)
}

// A cut that the script doesn't have changes nothing for those who needn't wait for their own.
proof fn may_cut_early(
  before: Expansion,
  after: Expansion,
  ready: Audience,
  script: Script,
  at: Int,
) {
  require before.follows(script, at),
    before.diagram.knows(ready),
    after.has_read(before, ready, :cut)
  require every listener: [Int] {
    every own: List<Piece> {
      if is_only_in(before.diagram, before.drafts, own, listener)
          and before.diagram.includes(ready, listener) {
        phrase.has_no_text(own) or not lookahead.has_words_to_come(script.passages[at..], listener)
      }
    }
  }

  claim after.follows(script, at)

  prove every listener: [Int] {
    every own: List<Piece> {
      if is_only_in(before.diagram, before.drafts, own, listener)
          and before.diagram.includes(ready, listener) {
        still_to_play(own, script.passages[at..], listener)
          == clips_of(own) + still_to_play([], script.passages[at..], listener)
      }
    }
  } by {
    lookahead.need_not_wait(own, script.passages[at..], listener)
  }
}
