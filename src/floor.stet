// What staff report from the shop floor.
import ./codes { Code, Target }
import ./labels { Label }
import ./stores { Store }

pub type Action = confirm | discard | reprint

pub data NoSuchLabel { code: Code }

pub NoSuchLabel is Shown {
  fn text(self) -> Text { "there's no label {@code}" }
}

// Takes a report about a label or a whole sheet, given all that was printed on that sheet. Returns
// the labels that it was applied to.
pub fn report(edit store: Store, action: Action, target: Target, sheet: [Label]) -> List<Label> {
  // Only a confirmation or a discard can raise a price.
  claim if action is :reprint {
    every sku, was in old store.items { store.items.get(sku)?.register == was.register }
  }

  labels: List<Label> = match target {
    :label(code) => [sheet.get(code.slot - 1) else fail NoSuchLabel { code }]
    // So `discard` clears what's left on a sheet, and repeating a `confirm` changes nothing.
    :sheet(_) => sheet.filter(label => store.items[label.sku].is_left_on_sheet(label))
  }

  for label in labels {
    match action {
      :confirm => store.confirm(label)
      :discard => store.discard(label)
      :reprint => {
        store.reprint(label)
        if target is :label(_) { store.set_aside(label) }
      }
    }
  }

  labels
}
