// What staff report from the shop floor.
import ./codes { Code, Target }
import ./items { Item, NoUndo }
import ./labels { Label }
import ./stores { Store }

pub type Action = confirm | unconfirm | discard | reprint

// Why a sheet's code leaves out one of its labels. Staff are told the reasons in this order.
pub type Reason =
  | no_longer_counts  // It has been replaced or discarded, so there's nothing to take back.
  | settled           // It has been confirmed or discarded already.
  | lost              // It was reported lost by its own code.
  | cancelled         // Nobody was meant to hang it.

pub data LeftOut { label: Label, reason: Reason }

// What came of one code: the labels that the report was applied to, and the rest of its sheet's.
pub data Outcome { target: Target, applied: List<Label>, left_out: List<LeftOut> = [] }

pub data NoSuchLabel { code: Code }

pub NoSuchLabel is Shown {
  fn text(self) -> Text { "there's no label {@code}" }
}

pub data SheetInDoubt { number: Int }

pub SheetInDoubt is Shown {
  fn text(self) -> Text {
    name = codes.sheet_code(@number)
    "sheet {name} may not have come out whole, so confirm each label by its own code"
  }
}

pub data CantUnconfirm { target: Target, obstacle: Obstacle }

pub type Obstacle = from_init | no_longer_counts | unrecorded(Code, NoUndo)

pub CantUnconfirm is Shown {
  fn text(self) -> Text {
    why = match @obstacle {
      :from_init => "sheet 0 is what hung at init"
      :no_longer_counts => "it no longer counts"
      :unrecorded(code, :brought_back) => "an earlier unconfirm made {code} count again"
      :unrecorded(code, :older_build) => "an older build confirmed {code}"
    }

    "can't unconfirm {@target}: {why}. To bring the register down, list the shelf's price"
  }
}

// Takes a report's codes in order. `labels_on` returns all that was printed on a sheet.
pub fn report_each<E>(
  edit store: Store,
  action: Action,
  targets: [Target],
  labels_on: fn(Store, Int) -> List<Label> fails E,
) -> List<Outcome> {
  claim if succeeds and result.all(outcome => outcome.left_out.is_empty()) { took_whole_sheets() }

  var sheets = Map<Int, List<Label>>(), outcomes = List<Outcome>()
  for target in targets {
    number = target.sheet_number()
    sheet = sheets.get_or_insert_by(number, () => labels_on(store, number))
    outcomes.push(report(edit store, action, target, sheet))
  }

  outcomes
}

// Takes a report about a label or a whole sheet, given all that was printed on that sheet.
fn report(edit store: Store, action: Action, target: Target, sheet: [Label]) -> Outcome {
  // Only a confirmation or a discard can raise a price.
  claim if action is :reprint {
    every sku, was in old store.items { store.items.get(sku)?.register == was.register }
  }

  claim if action is :unconfirm {
    every sku, was in old store.items {
      store.items.get(sku) is some(now) and now.register <= was.register
    }
  }

  // A report is only taken as what it is, and only for labels that it names.
  claim before Store.confirm(_, label) {
    action is :confirm and names(action, target, sheet, old store, label)
  }

  claim before Store.unconfirm(_, label) {
    action is :unconfirm and names(action, target, sheet, old store, label)
  }

  claim before Store.discard(_, label) {
    action is :discard and names(action, target, sheet, old store, label)
  }

  // Confirming a sheet leaves a cancelled label as it was: unconfirmed, and counting.
  claim if action is :confirm and target is :sheet(_) {
    every sku, was in old store.items {
      every paper in was.papers {
        if paper.confirmed_before is none and was.is_cancelled(paper.label) {
          store.items[sku].papers.has(paper)
        }
      }
    }
  }

  // Staff who hang all of a half-printed sheet can't tell what's missing from it.
  claim if target is :sheet(number) and (old store).is_in_doubt(number) {
    Store.confirm never called
  }

  claim if succeeds {
    every label in sheet {
      if target is :sheet(_) {
        result.applied.has(label) == names(action, target, sheet, old store, label)
      }
    }
  }

  // No label of a sheet is left out in silence.
  claim if succeeds and target is :sheet(_) and result.left_out.is_empty() {
    sheet.all(label => result.applied.has(label))
  }

  // It's carried out on every label that it names, and only refused for these reasons.
  claim if succeeds {
    every label in sheet {
      if names(action, target, sheet, old store, label) { was_carried_out(action, target, label) }
    }
  }

  claim fails == match target {
    :label(code) => not (1 <= code.slot <= sheet.size)
      or (action is :unconfirm
        and (code.sheet == 0
          or not is_counted(old store, sheet[code.slot - 1])
          or has_no_undo(old store, sheet[code.slot - 1])))
    :sheet(number) => (action is :confirm and (old store).is_in_doubt(number))
      or (action is :unconfirm
        and (number == 0 or sheet.any(label => has_no_undo(old store, label))))
  }

  if action is :confirm and target is :sheet(number) and store.is_in_doubt(number) {
    fail SheetInDoubt { number }
  }

  outcome = match target {
    :label(code) => Outcome {
      target,
      applied: [sheet.get(code.slot - 1) else fail NoSuchLabel { code }],
    }
    :sheet(_) => divide_sheet(store, action, target, sheet)
  }

  labels = outcome.applied
  if action is :unconfirm { check_unconfirm(store, target, labels) }
  for at, label in labels {
    invariant every done in labels[..at] { was_carried_out(action, target, done) }

    // Losing a label changes no price.
    invariant if action is :reprint {
      every sku, was in old store.items { store.items.get(sku)?.register == was.register }
    }

    // A confirmation replaces only confirmed labels, so the others that are left out stay.
    invariant if action is :confirm and target is :sheet(_) {
      every sku, was in old store.items {
        store.items.has(sku) and every paper in was.papers {
          if paper.confirmed_before is none and not labels.has(paper.label) {
            store.items[sku].papers.has(paper)
          }
        }
      }
    }

    match action {
      :confirm => store.confirm(label)
      :unconfirm => store.unconfirm(label)
      :discard => store.discard(label)
      :reprint => {
        store.reprint(label)
        if target is :label(_) { store.mark_lost(label) }
      }
    }
  }

  outcome
}

fn divide_sheet(store: Store, action: Action, target: Target, sheet: [Label]) -> Outcome {
  proved require target is :sheet(_)
  claim every label: Label {
    result.applied.has(label) == names(action, target, sheet, store, label)
  }

  claim if result.left_out.is_empty() { sheet.all(label => result.applied.has(label)) }

  var applied = List<Label>(), left_out = List<LeftOut>()
  for at, label in sheet {
    invariant every done: Label {
      applied.has(done) == names(action, target, sheet[..at], store, done)
    }

    invariant if left_out.is_empty() { sheet[..at].all(done => applied.has(done)) }

    match why_left_out(store.items[label.sku], action, label) {
      none => applied.push(label)
      some(reason) => left_out.push(LeftOut { label, reason })
    }
  }

  Outcome { target, applied, left_out }
}

// Returns none if its sheet's code means this label.
fn why_left_out(item: Item, action: Action, label: Label) -> Reason? {
  if action is :unconfirm {
    return if item.counts(label) { none } else { :no_longer_counts }
  }

  // So `discard` clears what's left on a sheet, and repeating a `confirm` changes nothing.
  if not item.is_left_on_sheet(label) {
    return if item.is_lost(label) { :lost } else { :settled }
  }

  if action is :confirm and item.is_cancelled(label) { :cancelled } else { none }
}

// Fails unless the store knows what each label's confirmations replaced.
fn check_unconfirm(store: Store, target: Target, labels: [Label]) {
  claim fails
    == (target.sheet_number() == 0
      or labels.any(label => not is_counted(store, label) or has_no_undo(store, label)))

  if target.sheet_number() == 0 { fail CantUnconfirm { target, obstacle: :from_init } }
  for label in labels {
    item = store.items[label.sku]
    if not item.counts(label) { fail CantUnconfirm { target, obstacle: :no_longer_counts } }
    for paper in item.papers {
      if paper.label == label and paper.no_undo is some(why) {
        fail CantUnconfirm { target, obstacle: :unrecorded(label.code, why) }
      }
    }
  }
}

// Each report on a sheet was applied to every label that was printed on it.
pub spec fn took_whole_sheets() -> Bool {
  every report(_, _, target, sheet) returned outcome {
    target is :label(_) or sheet.all(label => outcome.applied.has(label))
  }
}

spec fn was_carried_out(action: Action, target: Target, label: Label) -> Bool {
  match action {
    :confirm => Store.confirm(_, label) called
    :unconfirm => Store.unconfirm(_, label) called
    :discard => Store.discard(_, label) called
    :reprint =>
      Store.reprint(_, label) called and (target is :sheet(_) or Store.mark_lost(_, label) called)
  }
}

// A sheet's code leaves out the labels that staff have already said something about, and to
// `confirm`, the cancelled ones too. To `unconfirm`, it only leaves out those that no longer count.
spec fn names(action: Action, target: Target, sheet: [Label], store: Store, label: Label) -> Bool {
  match target {
    :label(code) => sheet.get(code.slot - 1) == label
    :sheet(_) => sheet.has(label)
      and store.items.get(label.sku) is some(item)
      and (action is not :confirm or not item.is_cancelled(label))
      and item.papers.any(
        paper => paper.label == label
          and (action is :unconfirm or (paper.confirmed_before is none and not paper.is_lost))
      )
  }
}

spec fn is_counted(store: Store, label: Label) -> Bool {
  store.items.get(label.sku) is some(item) and item.papers.any(paper => paper.label == label)
}

spec fn has_no_undo(store: Store, label: Label) -> Bool {
  store.items.get(label.sku) is some(item)
    and item.papers.any(paper => paper.label == label and paper.no_undo is not none)
}
