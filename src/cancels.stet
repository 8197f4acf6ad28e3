// Cancelling: putting an item back to what its confirmed labels say, and telling afterward which
// labels that cancelled.
part of items

// How a cancel left an item. It's kept for good, since even a discarded label may turn up again.
pub data Cancel { edition: Int, wanted: Wording, spots: Spots }

fn Cancel.went_back_to(self, label: Label) -> Bool { stage_for(@spots, label) is not none }

// It cancels what was printed since the confirmed labels that it goes back to. A label from another
// place is only cancelled if it says something else.
fn Cancel.cancelled(self, label: Label) -> Bool {
  label.edition <= @edition and not @went_back_to(label) and @spots.any((place, spot) => {
    spot.stage is :up(confirmed)
      and confirmed.sheet < label.code.sheet
      and (place == label.wording.place or not says(label, @wanted))
  })
}

// Returns whether this label was cancelled, and no later cancel has gone back to it.
pub fn Item.is_cancelled(self, label: Label) -> Bool {
  @cancels.last_where(cancel => cancel.cancelled(label) or cancel.went_back_to(label))
      is some(latest)
    and latest.cancelled(label)
}

pub data CantCancel { sku: Text, doubt: Doubt }

// Why it isn't known what an item's shelves say.
pub type Doubt = none_confirmed(Place) | disagreement(Code, Code)

pub CantCancel is Shown {
  fn text(self) -> Text {
    why = match @doubt {
      :none_confirmed(place) => "it has no confirmed label in {place}"
      :disagreement(one, other) =>
        "its confirmed labels {one} and {other} disagree on the price or the name"
    }

    "can't cancel SKU {@sku}: {why}"
  }
}

// Goes back to what the confirmed labels in the item's places say, and makes them current again.
pub fn Item.cancel(edit self) {
  claim succeeds == (old self).knows_its_shelves()
  claim if succeeds { @is_back_at_shelves(old self) } else { identical(self, old self) }

  // With nothing to cancel, as after an earlier cancel, nothing changes.
  claim if (old self).is_up_everywhere() { self == old self }

  // No label stops being outdated but a confirmed one, and its copies.
  claim every label: Label {
    if @is_latest(label) and not (old self).is_latest(label) {
      @has_confirmed(label.wording.place, label.edition)
    }
  }

  // Whatever was printed for a place after the label that's up there again is cancelled, even if it
  // no longer counts. That label and its copies aren't.
  claim if succeeds and not (old self).is_up_everywhere() {
    every label: Label {
      if @spots.get(label.wording.place)?.stage is some(:up(up))
          and label.code.sheet > up.sheet
          and label.edition <= @edition {
        @is_cancelled(label) or @is_latest(label)
      }
    }
  }

  claim if succeeds and not (old self).is_up_everywhere() {
    every label: Label { not (@is_latest(label) and @is_cancelled(label)) }
  }

  at_home = @last_confirmed_in(@wanted.place)
  var spots = Spots()
  for place, _ in @spots {
    invariant every done, now in spots { @is_restored(done, now) and @agrees_in(done, at_home) }
    invariant every other, _ in @spots { _rest.has(other) or spots.has(other) }

    if @confirmed_in(place).first_where(label => not says(label, at_home.wording)) is some(odd) {
      fail CantCancel { sku: @sku, doubt: :disagreement(at_home.code, odd.code) }
    }

    spots[place] = @restored(place)
  }

  wanted = at_home.wording
  if not (@papers.all(paper => is_outdated_or_says(spots, paper.label, wanted))
      and @replaced.all(gone => is_outdated_or_says(spots, gone.label, wanted))) {
    panic("the copies of a label all say the same")
  }

  if not are_all_up(@spots) { @cancels.push(Cancel { edition: @edition, wanted, spots }) }
  @wanted = wanted
  @spots = spots
  raise_if_safe(edit @register, @wanted.price, @spots, @papers)
}

// Returns this place's spot, with its confirmed labels current again.
fn Item.restored(self, place: Place) -> Spot {
  proved require @spots.has(place)
  claim succeeds == @papers.any(paper => paper.is_confirmed_in(place))
  claim if succeeds { @is_restored(place, result) }

  if @spots[place].stage is :up(_) { return @spots[place] }
  last = @last_confirmed_in(place)
  editions = @confirmed_in(place).map(label => label.edition)
  twins = editions.filter(edition => edition != last.edition)
  Spot { edition: last.edition, stage: :up(last.code), twins }
}

fn is_outdated_or_says(spots: Spots, label: Label, wanted: Wording) -> Bool {
  stage_for(spots, label) is none or says(label, wanted)
}

fn Item.confirmed_in(self, place: Place) -> List<Label> {
  @papers
    .filter(paper => paper.confirmed_before is not none and paper.label.wording.place == place)
    .map(paper => paper.label)
}

// Of the confirmed labels in this place, returns the one that was printed last.
fn Item.last_confirmed_in(self, place: Place) -> Label {
  @confirmed_in(place).max_by(label => label.code.sheet)
    else fail CantCancel { sku: @sku, doubt: :none_confirmed(place) }
}

// Each of its places has a confirmed label, and they all agree on the price and the name.
pub spec fn Item.knows_its_shelves(self) -> Bool {
  (every place, _ in @spots { @papers.any(paper => paper.is_confirmed_in(place)) })
    and every one in @papers {
      every other in @papers {
        if @has_up(one) and @has_up(other) {
          one.label.wording.price == other.label.wording.price
            and one.label.wording.name == other.label.wording.name
        }
      }
    }
}

// It has the same places and labels, with nothing to print or hang. The confirmed labels' price and
// name are listed, and that's charged unless a cheaper label counts.
pub spec fn Item.is_back_at_shelves(self, was: Item) -> Bool {
  @papers == was.papers
    and @wanted.place == was.wanted.place
    and (every place: Place { @spots.has(place) == was.spots.has(place) })
    and @is_up_everywhere()
    and (every paper in @papers {
      if @has_up(paper) {
        paper.label.wording == Wording { ..@wanted, place: paper.label.wording.place }
          and (@is_latest(paper.label) or was.spots[paper.label.wording.place].stage is :up(_))
      }
    })
    and @register
      == if @papers.any(paper => paper.label.wording.price < @wanted.price) {
        was.register
      } else {
        @wanted.price
      }
}

spec fn Item.is_restored(self, place: Place, now: Spot) -> Bool {
  @spots.get(place) is some(was)
    and now.edition <= @edition
    and now.stage is :up(code)
    and @papers.any(paper => paper.is_current(code, place, now) and paper.is_confirmed_in(place))
    and if was.stage is :up(_) {
      now == was
    } else {
      (every paper in @papers {
        not paper.is_confirmed_in(place) or now.takes(paper.label.edition)
      })
        and @has_confirmed(place, now.edition)
        and every twin in now.twins { @has_confirmed(place, twin) }
    }
}

spec fn Item.has_confirmed(self, place: Place, edition: Int) -> Bool {
  @papers.any(paper => paper.is_confirmed_in(place) and paper.label.edition == edition)
}

spec fn Item.agrees_in(self, place: Place, model: Label) -> Bool {
  every paper in @papers {
    not paper.is_confirmed_in(place) or says(paper.label, model.wording)
  }
}

spec fn Paper.is_confirmed_in(self, place: Place) -> Bool {
  @confirmed_before is not none and @label.wording.place == place
}

spec fn Item.has_up(self, paper: Paper) -> Bool {
  paper.confirmed_before is not none and @spots.has(paper.label.wording.place)
}
