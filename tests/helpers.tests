// What the tests have in common.
import conventions { DateConvention, NumberConvention }

pub fn date_pattern(text: Str) -> DateConvention {
  DateConvention.read(text) else panic("a valid pattern")
}

pub fn number_pattern(text: Str) -> NumberConvention {
  NumberConvention.read(text) else panic("a valid pattern")
}

// The patterns that conventions print as.
pub fn names(conventions: [any Shown]) -> List<Text> { conventions.map(each => "{each}") }

// Values as they print, with "-" for none.
pub fn shown(values: [any Shown?]) -> List<Text> {
  values.map(each => if each is some(value) { "{value}" } else { "-" })
}
