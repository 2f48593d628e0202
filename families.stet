// A family is the conventions that differ only in a unit which may be left out. They all read an
// entry alike unless one of their units is in it, so such an entry only has to be read once.
import ./convention { Convention, has_unit_of, value_of }
import ./year_range { YearRange }

// Names each family in which a convention has a unit, by what's left without that unit. Those
// whose unit is required are the family none, which reads nothing without one.
pub fn families_of<C: Convention>(conventions: [C]) -> List<C?> {
  var families = List<C?>()
  for each in conventions {
    if each.unit_symbol() is not none { families.push_unique(each.without_unit()) }
  }

  families
}

// Returns none if the convention has nothing to share. Dates never do, so they aren't even copied.
pub fn family_of<C: Convention>(convention: C, families: [C?]) -> Size? {
  claim if result is some(at) {
    at < families.size and families[at] == convention.without_unit()
  }

  if families.is_empty() { none } else { families.find(convention.without_unit()) }
}

// How a family reads an entry that has none of its units.
pub spec fn family_value<C: Convention>(family: C?, entry: Str, years: YearRange?) -> C.Value? {
  value_of(try family, entry, years)
}

fn units_of<C: Convention>(conventions: [C]) -> List<Text> {
  claim every each in conventions {
    if each.unit_symbol() is some(symbol) { result.has(symbol) }
  }

  var units = List<Text>()
  for each in conventions {
    if each.unit_symbol() is some(symbol) { units.push_unique(symbol) }
  }

  units
}

// Fewer conventions that can stand in for some others, on any entry that has none of their units.
pub type StandIns<C: Convention> { units: List<Text>, pub readonly conventions: List<C> }

pub fn StandIns.new(conventions: [C]) -> StandIns<C> {
  claim every entry: Str {
    every years: YearRange? {
      if result.cover(entry) {
        every each in conventions {
          value_of(each, entry, years) == value_of(stand_in(each), entry, years)
        }
      }
    }
  }

  claim every each in conventions { result.conventions.has(stand_in(each)) }
  claim every bare in result.conventions {
    any each in conventions { stand_in(each) == bare }
  }

  var bare = List<C>()
  for each in conventions { bare.push_unique(stand_in(each)) }
  StandIns { units: units_of(conventions), conventions: bare }
}

pub fn stand_in<C: Convention>(convention: C) -> C { convention.without_unit() else convention }

pub fn StandIns.cover(self, entry: Str) -> Bool { @units.all(unit => not entry.contains(unit)) }
