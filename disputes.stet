// Shows how the survivors disagree, and picks the entries that would settle it.
import ./convention { Convention, value_of }
import ./families { Families, family_of }
import ./year_range { YearRange }

// One way to read an entry, and the conventions that read it so. They can't read it if the value
// is none.
pub data Reading<C: Convention> { value: C.Value?, conventions: List<C> }

// Says that each way that the survivors read the entry is listed once, with all that read it so.
pub spec fn are_readings_of<C: Convention>(
  readings: [Reading<C>],
  entry: Str,
  survivors: [C],
  years: YearRange?,
) -> Bool {
  (every reading in readings {
    reading.conventions == survivors.filter(each => value_of(each, entry, years) == reading.value)
      and reading.conventions.size > 0
  })
    and (every each in survivors {
      any reading in readings { reading.value == value_of(each, entry, years) }
    })
    and (every at, reading in readings {
      every earlier in 0..at { readings[earlier].value != reading.value }
    })
}

pub fn readings_of<C: Convention>(
  entry: Str,
  survivors: [C],
  years: YearRange?,
) -> List<Reading<C>> {
  claim are_readings_of(result, entry, survivors, years)

  var values = List<C.Value?>()
  for at, each in survivors {
    invariant every value in values {
      any done in survivors { value_of(done, entry, years) == value }
    }

    invariant every done in survivors[..at] { values.has(value_of(done, entry, years)) }
    invariant every later in 0..values.size {
      every earlier in 0..later { values[earlier] != values[later] }
    }

    values.push_unique(value_of(each, entry, years))
  }

  values.map(value => Reading {
    value,
    conventions: survivors.filter(each => value_of(each, entry, years) == value),
  })
}

pub spec fn agree_on<C: Convention>(
  a: C,
  b: C,
  batch: [Text],
  indexes: [Size],
  years: YearRange?,
) -> Bool {
  every index in indexes {
    index < batch.size and value_of(a, batch[index], years) == value_of(b, batch[index], years)
  }
}

// Says that knowing what the examples mean leaves no disagreement on the disputed entries.
pub spec fn would_settle<C: Convention>(
  examples: [Size],
  disputed: [Size],
  batch: [Text],
  survivors: [C],
  years: YearRange?,
) -> Bool {
  every a in survivors {
    every b in survivors {
      if agree_on(a, b, batch, examples, years) { agree_on(a, b, batch, disputed, years) }
    }
  }
}

// Picks a few of the disputed entries that between them tell apart all the survivors that disagree.
pub fn pick_examples<C: Convention>(
  disputed: [Size],
  batch: [Text],
  survivors: [C],
  years: YearRange?,
) -> List<Size> {
  require every index in disputed { index < batch.size }
  claim every index in result { disputed.has(index) }
  claim would_settle(result, disputed, batch, survivors, years)

  // A later pick can make an earlier one needless, which a second pass from the other end drops.
  first_picks =
    telling_entries(shortlist(disputed, batch, survivors, years), batch, survivors, years)
  telling_entries(first_picks.reversed(), batch, survivors, years).reversed()
}

// Leaves out each entry with no unit that tells no more than those before it. The survivors'
// families are enough to find those.
fn shortlist<C: Convention>(
  disputed: [Size],
  batch: [Text],
  survivors: [C],
  years: YearRange?,
) -> List<Size> {
  require every index in disputed { index < batch.size }
  claim every index in result { disputed.has(index) }
  claim would_settle(result, disputed, batch, survivors, years)

  families = Families.new(survivors)
  bare = disputed.filter(index => families.can_stand_in(batch[index]))
  telling = telling_entries(bare, batch, families.all, years)
  kept = disputed.filter(index => telling.has(index) or not families.can_stand_in(batch[index]))
  prove every index in telling { kept.has(index) and families.can_stand_in(batch[index]) }
  prove every a in survivors {
    every b in survivors {
      if agree_on(a, b, batch, kept, years) { agree_on(a, b, batch, disputed, years) }
    }
  } by {
    prove agree_on(a, b, batch, telling, years)
    prove agree_on(family_of(a), family_of(b), batch, telling, years)
    prove families.all.has(family_of(a)) and families.all.has(family_of(b))
  }

  kept
}

// Keeps each entry that tells apart two survivors which no entry before it did.
fn telling_entries<C: Convention>(
  indexes: [Size],
  batch: [Text],
  survivors: [C],
  years: YearRange?,
) -> List<Size> {
  require every index in indexes { index < batch.size }
  claim every index in result { indexes.has(index) }
  claim would_settle(result, indexes, batch, survivors, years)

  // Each survivor's twin is the first survivor that has read all of the kept entries as it did.
  var kept = List<Size>(), twins = List.filled(survivors.size, Size(0))
  for at, index in indexes {
    invariant every each in kept { indexes.has(each) }
    invariant twins.size == survivors.size and every twin in twins { twin < survivors.size }
    invariant every a in 0..survivors.size {
      agree_on(survivors[a], survivors[twins[a]], batch, indexes[..at], years)
    }

    invariant every a in 0..survivors.size {
      every b in 0..survivors.size {
        if agree_on(survivors[a], survivors[b], batch, kept, years) { twins[a] == twins[b] }
      }
    }

    values = survivors.map(each => value_of(each, batch[index], years))
    new_twins = List.filled_by(twins.size, a => first_twin(a, twins, values))
    if new_twins != twins {
      kept.push(index)
      twins = new_twins
    }
  }

  kept
}

// Returns the first survivor that has the same twin as this one, and the same value.
fn first_twin<Value: Equal>(survivor: Size, twins: [Size], values: [Value]) -> Size {
  require survivor < twins.size and twins.size == values.size
  claim result <= survivor
    and twins[result] == twins[survivor]
    and values[result] == values[survivor]
  claim every other in 0..result {
    twins[other] != twins[survivor] or values[other] != values[survivor]
  }

  for other in 0..survivor {
    if twins[other] == twins[survivor] and values[other] == values[survivor] { return other }
  }

  survivor
}
