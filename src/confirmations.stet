// Confirming a label, and taking that back.
part of items

// A label that stopped counting when its successor was confirmed, which may have been a mistake.
pub data Replaced { label: Label, confirmed_before: Int, successor: Code }

// Why it isn't known what a label's confirmations replaced, so that they can't be taken back.
pub type NoUndo = brought_back | older_build

pub spec fn Item.remembers(self, label: Label, successor: Code) -> Bool {
  @replaced.any(gone => gone.label == label and gone.successor == successor)
}

// Staff may report labels in another order than they hung them. So a label is only known to have
// taken another's place if that one was already confirmed when this one's sheet was released.
fn Paper.gives_way_to(self, newer_sheet: Int, place: Place) -> Bool {
  @confirmed_before is some(sheet) and sheet <= newer_sheet and @label.wording.place == place
}

// The same rule for claims, which mustn't share a slip with the code. Nothing is replaced in a
// place that the item has left.
pub spec fn Item.would_replace(self, paper: Paper, newer: Label) -> Bool {
  @spots.has(newer.wording.place)
    and paper.confirmed_before is some(first_unreleased)
    and newer.code.sheet >= first_unreleased
    and newer.wording.place == paper.label.wording.place
}

// Staff have hung this label. It may be one that was thought to be gone.
// allow(slow-guard): the `require` only goes through one spot's twins, as `Spot.hang` does anyway.
pub fn Item.confirm(edit self, label: Label, next_sheet: Int) {
  require @owns(label) and label.code.sheet < next_sheet

  // An outdated label never raises the price, and never stands in for the current one.
  claim if not (old self).is_latest(label) { @register <= old @register }
  claim @has_same_places(old self)
  claim every place, was in old @spots {
    if place != label.wording.place {
      @spots[place] == was
    } else if (old self).is_latest(label) {
      @spots[place].stage == :up(label.code)
    } else {
      @spots[place].stage == if was.stage is :up(covered) { :due(covered) } else { was.stage }
    }
  }

  // The label stands confirmed. Nothing else is added, and no moment but the present is recorded.
  claim @papers.any(paper => paper.label == label and paper.confirmed_before is not none)
  claim every paper in @papers {
    (old @papers).has(paper)
      or paper == Paper { label, confirmed_before: next_sheet, no_undo: paper.no_undo }
  }

  // It takes the place of just those that were confirmed there before it was released. The others
  // stay as they were, so a repeated confirmation keeps the moment of the first.
  claim every paper in old @papers {
    if (old self).would_replace(paper, label) {
      not @papers.has(paper)
    } else {
      @papers.has(paper) or (paper.label == label and paper.confirmed_before is none)
    }
  }

  // Those are remembered, along with all that was replaced earlier by a label that still counts, or
  // in another of the item's places.
  claim every paper in old @papers {
    if (old self).would_replace(paper, label) { @remembers(paper.label, label.code) }
  }

  claim every gone in old @replaced {
    if @papers.any(paper => paper.label.code == gone.successor)
        or (gone.label.wording.place != label.wording.place
          and @spots.has(gone.label.wording.place)) {
      @remembers(gone.label, gone.successor)
    }
  }

  // Nothing else is remembered, and no moment is made up.
  claim every gone in @replaced {
    (old @replaced).has(gone)
      or (gone.label == label and gone.confirmed_before == next_sheet)
      or (gone.successor == label.code
        and (old @papers).any(
          paper => paper.label == gone.label
            and paper.confirmed_before == gone.confirmed_before
            and (old self).would_replace(paper, label)
        ))
  }

  place = label.wording.place
  if label.wording.price < @register { @register = label.wording.price }
  if @spots.has(place) { replace_older(edit @papers, edit @replaced, label) }
  mark_confirmed(edit @papers, edit @replaced, label, next_sheet)
  forget_older_steps(edit @replaced, place, @spots, @papers)
  if edit @spots.get(place) is some(spot) { spot.hang(label) }
  raise_if_safe(edit @register, @wanted.price, @spots, @papers)

  // The rest is proof. What's remembered was the item's already, and the claims about it still
  // hold, since a spot only becomes up, or due a reprint.
  prove every gone in @replaced {
    gone.label == label
      or (old @replaced).has(gone)
      or (old @papers).any(
        paper => paper.label == gone.label and paper.confirmed_before == gone.confirmed_before
      )
  }

  prove @has_same_places(old self)
  prove every other: Label {
    stage_for(@spots, other) == stage_for(old @spots, other)
      or (stage_for(old @spots, other) is not none
        and stage_for(@spots, other) is some(:up(_) | :due(some(_))))
  }
}

// The labels that give way to this one stop counting, but are remembered for `unconfirm`.
fn replace_older(edit papers: List<Paper>, edit replaced: List<Replaced>, newer: Label) {
  claim papers
    == (old papers).filter(paper => not paper.gives_way_to(newer.code.sheet, newer.wording.place))
  claim every gone in old replaced { replaced.has(gone) }
  claim every paper in old papers {
    if paper.gives_way_to(newer.code.sheet, newer.wording.place) {
      replaced.any(gone => gone.label == paper.label and gone.successor == newer.code)
    }
  }

  claim every gone in replaced {
    (old replaced).has(gone)
      or (gone.successor == newer.code
        and (old papers).any(
          paper => paper.label == gone.label
            and paper.confirmed_before == gone.confirmed_before
            and paper.gives_way_to(newer.code.sheet, newer.wording.place)
        ))
  }

  place = newer.wording.place
  for paper in papers {
    if paper.gives_way_to(newer.code.sheet, place)
        and paper.confirmed_before is some(confirmed_before) {
      replaced.push(Replaced { label: paper.label, confirmed_before, successor: newer.code })
    }
  }

  papers.retain(paper => not paper.gives_way_to(newer.code.sheet, place))
}

// The label counts, and is confirmed as of now, unless it stands confirmed from earlier.
fn mark_confirmed(
  edit papers: List<Paper>,
  edit replaced: List<Replaced>,
  label: Label,
  next_sheet: Int,
) {
  claim papers.any(paper => paper.label == label and paper.confirmed_before is not none)
  claim every paper in old papers {
    papers.has(paper) or (paper.label == label and paper.confirmed_before is none)
  }

  claim every paper in papers {
    (old papers).has(paper)
      or paper == Paper { label, confirmed_before: next_sheet, no_undo: paper.no_undo }
  }

  claim every was in old replaced {
    replaced.any(gone => gone.label == was.label and gone.successor == was.successor)
  }

  claim every gone in replaced {
    (old replaced).has(gone) or (gone.label == label and gone.confirmed_before == next_sheet)
  }

  // If a replaced label has turned up again, this is the moment that it comes back with.
  if not papers.any(paper => paper.label == label and paper.confirmed_before is not none) {
    for edit gone in replaced {
      if gone.label == label { gone.confirmed_before = next_sheet }
    }
  }

  match papers.find_where(paper => paper.label == label) {
    some(at) => if papers[at].confirmed_before is none {
      papers[at] = Paper { ..papers[at], confirmed_before: next_sheet, is_lost: false }
    }
    none => papers.push(Paper { label, confirmed_before: next_sheet })
  }
}

// Only a label that counts can be taken back, so no history builds up. Each of the item's other
// places waits for a confirmation of its own.
fn forget_older_steps(edit replaced: List<Replaced>, place: Place, spots: Spots, papers: [Paper]) {
  replaced.retain(gone => {
    there = gone.label.wording.place
    (there != place and spots.has(there)) or papers.any(paper => paper.label.code == gone.successor)
  })
}

// An outdated label may have been hung over the current one, which is then due again.
fn Spot.hang(edit self, label: Label) {
  if @takes(label.edition) {
    @stage = :up(label.code)
  } else if @stage is :up(covered) {
    @stage = :due(covered)
  }
}

// This label wasn't up after all, so the ones that it was thought to replace might still be.
pub fn Item.unconfirm(edit self, code: Code) {
  // The register never rises, and only falls as far as a label that counts.
  claim @register <= old @register
  claim @register == old @register or @papers.any(paper => paper.label.wording.price == @register)

  // The label is unconfirmed. Nothing else changes about those that counted, so a lost one stays
  // lost.
  claim @papers.all(paper => paper.label.code != code or paper.confirmed_before is none)
  claim every paper in old @papers {
    @papers.has(
      if paper.label.code == code { Paper { ..paper, confirmed_before: none } } else { paper }
    )
  }

  // Just the labels that it replaced count again, confirmed as they were.
  claim every paper in @papers {
    (old self).counts(paper.label) or (old self).remembers(paper.label, code)
  }

  claim every gone in old @replaced {
    if gone.successor == code { @counts(gone.label) }
  }

  claim every paper in @papers {
    (old @papers).has(paper)
      or paper.label.code == code
      or (paper.no_undo == :brought_back
        and (old @replaced).any(
          gone => gone.successor == code
            and gone.label == paper.label
            and gone.confirmed_before == paper.confirmed_before
        ))
  }

  claim @has_same_places(old self)
  claim every place, was in old @spots {
    @spots[place].stage == if was.stage == :up(code) { :out(code, code) } else { was.stage }
  }

  for gone in @replaced {
    if gone.successor == code and not @papers.any(paper => paper.label == gone.label) {
      @papers.push(Paper {
        label: gone.label,
        confirmed_before: gone.confirmed_before,
        no_undo: :brought_back,
      })

      if gone.label.wording.price < @register { @register = gone.label.wording.price }
    }
  }

  @replaced.retain(gone => gone.successor != code)
  for edit paper in @papers {
    if paper.label.code == code { paper.confirmed_before = none }
  }

  // It has been printed, so any further copy is a reprint of it.
  for _, edit spot in @spots {
    if spot.stage == :up(code) { spot.stage = :out(code, code) }
  }
}
