// A family is the conventions that differ only in a unit which may be left out. They all read an
// entry alike unless one of their units is in it, so such an entry only has to be read once.
import ./convention { Convention }

// Names each family in which a convention has a unit, by what's left without that unit.
pub fn families_of<C: Convention>(conventions: [C]) -> List<C?> {
  var families = List<C?>()
  for each in conventions {
    if each.unit_symbol() is not none { families.push_unique(each.without_unit()) }
  }

  families
}

pub fn family_of<C: Convention>(convention: C, families: [C?]) -> Size? {
  if families.is_empty() { none } else { families.find(convention.without_unit()) }
}

pub fn has_unit_of<C: Convention>(convention: C, entry: Str) -> Bool {
  convention.unit_symbol() is some(symbol) and entry.contains(symbol)
}

fn units_of<C: Convention>(conventions: [C]) -> List<Text> {
  var units = List<Text>()
  for each in conventions {
    if each.unit_symbol() is some(symbol) { units.push_unique(symbol) }
  }

  units
}

// Fewer conventions that can stand in for some others, on any entry that has none of their units.
pub type StandIns<C: Convention> { units: List<Text>, pub readonly conventions: List<C> }

pub fn StandIns.new(conventions: [C]) -> StandIns<C> {
  var bare = List<C>()
  for each in conventions { bare.push_unique(each.without_unit() else each) }
  StandIns { units: units_of(conventions), conventions: bare }
}

pub fn StandIns.cover(self, entry: Str) -> Bool { @units.all(unit => not entry.contains(unit)) }
