// An item as it was saved when it had one place. The claims are those that it was saved under, from
// which the upgrade proves today's.
part of items

type ItemV1 {
  sku: Text,
  wanted: Wording,
  edition: Int,
  register: Price,
  stage: Stage,
  papers: List<Paper>,
  replaced: List<Replaced> = [],
}
  claim every paper in @papers { @register <= paper.label.wording.price }
  claim @register <= @wanted.price
  claim if @stage is :up(code) {
    @papers.any(paper => paper.is_current_v1(code, @edition) and paper.confirmed_before is not none)
  }
  claim if @stage is :up(_) and @register < @wanted.price {
    @papers.any(paper => paper.label.wording.price < @wanted.price)
  }
  claim if @stage is :out(code, _) {
    @papers.any(paper => paper.is_current_v1(code, @edition) and paper.confirmed_before is none)
  }
  claim every paper in @papers {
    paper.label.sku == @sku
      and paper.label.edition <= @edition
      and (paper.label.edition < @edition or paper.label.wording == @wanted)
  }
  claim every paper in @papers {
    if paper.confirmed_before is some(sheet) { paper.label.code.sheet < sheet }
  }
  claim if @stage == :due(none) { @papers.all(paper => paper.label.edition != @edition) }
  claim if @stage is :out(code, none) {
    @papers.all(
      paper => paper.label.edition != @edition
        or (paper.label.code == code and paper.confirmed_before is none)
    )
  }
  claim every gone in @replaced {
    gone.label.sku == @sku
      and gone.label.edition <= @edition
      and (gone.label.edition < @edition or gone.label.wording == @wanted)
      and gone.label.code.sheet < gone.confirmed_before
  }
  claim if @stage is :due(none) | :out(_, none) {
    @replaced.all(gone => gone.label.edition != @edition)
  }

pub ItemV1 is Bytes

fn Paper.is_current_v1(self, code: Code, edition: Int) -> Bool {
  @label.code == code and @label.edition == edition
}
