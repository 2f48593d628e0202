// A batch with many units has hundreds of candidates, which would take minutes if each of them read
// every entry. So they're grouped into families, and an entry with no unit is read once for each
// family. This only saves time, and changes no answer.
import ./convention { Convention, Flaw, has_unit_of, value_of }
import ./year_range { YearRange }

// The conventions that read alike any entry which doesn't have their units. A family is itself a
// convention, which reads an entry in that way.
pub type Family<C: Convention> =
  | optional_unit(C)  // This convention, which has no unit, and those that add an optional one.
  | required_unit     // All those with a required unit. Without it, they can read nothing.

pub fn family_of<C: Convention>(convention: C) -> Family<C> {
  // A convention reads an entry as its family does, unless the entry has its unit. Even then, it
  // can read whatever its family can.
  claim every entry: Str {
    every years: YearRange? {
      (has_unit_of(convention, entry)
          or value_of(convention, entry, years) == value_of(result, entry, years))
        and (value_of(result, entry, years) is none
          or value_of(convention, entry, years) is not none)
    }
  }

  if convention.without_unit() is some(bare) { :optional_unit(bare) } else { :required_unit }
}

pub Family<C: Convention> is Convention {
  Value = C.Value

  fn parse(self, text: Str) -> C.Value fails Flaw {
    :optional_unit(bare) = self else fail Flaw.wrong_shape
    bare.parse(text)
  }

  fn place_within(take value: C.Value, years: YearRange) -> C.Value fails Flaw {
    C.place_within(value, years)
  }
}

Family<C: Convention> is Shown {
  fn text(self) -> Text {
    if self is :optional_unit(bare) { "{bare}" } else { "a required unit" }
  }
}

// The families of some conventions, and all of their units.
pub type Families<C: Convention> { pub readonly all: List<Family<C>>, units: List<Str> }

// If none of the conventions has a unit, as with dates, there's nothing to share and no family.
pub fn Families.new(conventions: [C]) -> Families<C> {
  claim every entry: Str {
    if result.can_stand_in(entry) {
      every each in conventions {
        result.all.has(family_of(each)) and not has_unit_of(each, entry)
      }
    }
  }

  claim every family in result.all {
    any each in conventions { family_of(each) == family }
  }

  units = units_of(conventions)
  if units.is_empty() { return Families { all: [], units } }

  var all = List<Family<C>>()
  for each in conventions { all.push_unique(family_of(each)) }
  Families { all, units }
}

fn units_of<C: Convention>(conventions: [C]) -> List<Str> {
  claim every each in conventions {
    if each.unit_symbol() is some(symbol) { result.has(symbol) }
  }

  var units = List<Str>()
  for each in conventions {
    if each.unit_symbol() is some(symbol) { units.push_unique(symbol) }
  }

  units
}

// Says that the families can read an entry in place of their members, since it has no unit of
// theirs.
pub fn Families.can_stand_in(self, entry: Str) -> Bool {
  not @all.is_empty() and @units.all(unit => not entry.contains(unit))
}

// Returns the place in `all` of a convention's family, or none if there's nothing to share.
pub fn Families.place_of(self, convention: C) -> Size? {
  claim if result is some(at) { at < @all.size and @all[at] == family_of(convention) }

  if @all.is_empty() { none } else { @all.find(family_of(convention)) }
}
