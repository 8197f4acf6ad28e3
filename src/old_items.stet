// How items are saved, and how those that older builds saved are read. Nothing here bears on what
// an item does once it has been read.
part of items

pub Paper is Bytes {
  version = 2
  is_lost as "is_set_aside"  // The name that stores were first saved with.

  // Sheet 0 replaced nothing, and has to read as `init` makes it, so that `init` can be repeated.
  fn upgrade(take old: PaperV1) -> Paper {
    is_unrecorded = old.confirmed_before is not none and old.label.code.sheet != 0
    Paper {
      label: old.label,
      confirmed_before: old.confirmed_before,
      is_lost: old.is_set_aside,
      no_undo: if is_unrecorded { :older_build } else { none },
    }
  }
}

// A paper as it was saved before `unconfirm`.
data PaperV1 { label: Label, confirmed_before: Int?, is_set_aside: Bool = false }

pub PaperV1 is Bytes

pub Item is Bytes {
  version = 2

  fn upgrade(take old: ItemV1) -> Item {
    Item {
      sku: old.sku,
      wanted: old.wanted,
      edition: old.edition,
      register: old.register,
      spots: just_home(old.wanted.place, Spot { edition: old.edition, stage: old.stage }),
      papers: old.papers,
      replaced: old.replaced,
    }
  }
}

// An item as it was saved when it had one place. The claims are those that it was saved under, from
// which the upgrade proves today's.
type ItemV1 {
  sku: Text,
  wanted: Wording,
  edition: Int,
  register: Price,
  stage: Stage,
  papers: List<Paper>,
  replaced: List<Replaced> = [],
}
  claim every paper in @papers { @register <= paper.label.wording.price }
  claim @register <= @wanted.price
  claim if @stage is :up(code) {
    @papers.any(paper => paper.is_current_v1(code, @edition) and paper.confirmed_before is not none)
  }
  claim if @stage is :up(_) and @register < @wanted.price {
    @papers.any(paper => paper.label.wording.price < @wanted.price)
  }
  claim if @stage is :out(code, _) {
    @papers.any(paper => paper.is_current_v1(code, @edition) and paper.confirmed_before is none)
  }
  claim every paper in @papers {
    paper.label.sku == @sku
      and paper.label.edition <= @edition
      and (paper.label.edition < @edition or paper.label.wording == @wanted)
  }
  claim every paper in @papers {
    if paper.confirmed_before is some(sheet) { paper.label.code.sheet < sheet }
  }
  claim if @stage == :due(none) { @papers.all(paper => paper.label.edition != @edition) }
  claim if @stage is :out(code, none) {
    @papers.all(
      paper => paper.label.edition != @edition
        or (paper.label.code == code and paper.confirmed_before is none)
    )
  }
  claim every gone in @replaced {
    gone.label.sku == @sku
      and gone.label.edition <= @edition
      and (gone.label.edition < @edition or gone.label.wording == @wanted)
      and gone.label.code.sheet < gone.confirmed_before
  }
  claim if @stage is :due(none) | :out(_, none) {
    @replaced.all(gone => gone.label.edition != @edition)
  }

pub ItemV1 is Bytes

fn Paper.is_current_v1(self, code: Code, edition: Int) -> Bool {
  @label.code == code and @label.edition == edition
}
