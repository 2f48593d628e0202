// Compares the reader of numbers with a plain model, for every convention and with signs. The model
// works from a convention's pattern, and shares no code or table with the reader.
import conventions { Convention, NumberConvention }
import unicode
import ./helpers { number_pattern }

// A pattern such as (#.###,##), taken apart. `groups` is its whole part, such as #.###.
data Form { before: Text, groups: Text, decimal_mark: Text, after: Text }

fn form_of(convention: NumberConvention) -> Form {
  pattern = "{convention}"
  start = pattern.find('#') else panic("a pattern has digits")
  end = pattern.find_last('#') else panic("a pattern has digits")
  Form {
    before: pattern[..start],
    groups: pattern[start..end - 2],
    decimal_mark: pattern[end - 2..end - 1],
    after: pattern[end + 1..],
  }
}

// How a writer would group this many digits: the pattern's first group repeats as it's needed.
fn written_groups(digit_count: Size, groups: Str) -> Text {
  mark = groups.replace("#", "")
  if mark.is_empty() { return "#".repeat(digit_count) }

  var text = "", digits_left: Int = digit_count, size = 3
  while digits_left > size {
    text = "{mark[..1]}{"#".repeat(size)}{text}"
    digits_left -= size
    size = groups.split_text(mark[..1])[1].size
  }

  "#".repeat(digits_left) + text
}

// Returns the number in its shortest form, as in -12.5, if the text has no sign left in it.
fn unsigned_model(sign: Str, text: Str, form: Form) -> Text? {
  parts = text.split_text(form.decimal_mark)
  fraction = parts.get(1) else ""
  if parts.size > 2 or not fraction.bytes.all(byte => byte.is_digit()) { return none }

  var digits = "", shape = ""
  for c in parts[0].chars {
    if c is '0'..='9' { digits.push_char(c) }
    shape.push_char(match c {
      '0'..='9' => '#'
      '#' => '?'
      '\u{a0}' | '\u{2009}' | '\u{202f}' => ' '
      '\u{2019}' => '\''
      else => c
    })
  }

  if text.is_empty() or text.ends_with(form.decimal_mark) { return none }
  if shape != "#".repeat(digits.size) {
    if shape != written_groups(digits.size, form.groups) { return none }
    if digits.starts_with("0") and not shape.starts_with("##") { return none }
  }

  whole = digits.trim_start_chars("0").pad_start(1, '0')
  shortest = "{whole}.{fraction.trim_end_chars("0")}".trim_suffix(".") + ""
  if shortest == "0" { shortest } else { sign + shortest }
}

// Each way that a number can be signed: what that means, and what's written before and after it.
fn signs_of(form: Form) -> List<(Text, Text, Text)> {
  var ways: List<(Text, Text, Text)> = [("-", form.before, form.after), ("", "", ""), ("", "+", "")]
  if form.after == "-" { ways.push(("", "", "+")) }
  if form.after.ends_with("R") {
    for word in ["CR", "Cr", "cR", "cr", "DR", "Dr", "dR", "dr"] {
      ways.push((if form.after == " {word.upper_ascii()}" { "-" } else { "" }, "", word))
    }
  }

  ways
}

fn model(text: Str, form: Form) -> Text? {
  plain = text.replace("\u{2212}", "-")
  for (sign, before, after) in signs_of(form) {
    unsigned = plain.strip_prefix(before)?.strip_suffix(after) else continue
    if unsigned_model(sign, unicode.trim(unsigned), form) is some(number) { return number }
  }

  none
}

fn expect_as_model(texts: [Text], convention: NumberConvention) {
  form = form_of(convention)
  for padded in texts {
    text = unicode.trim(padded)  // A convention is never given the space around an entry.
    actual = some("{convention.parse(text)}") catch _ { none }
    expect (convention, text, actual) == (convention, text, model(text, form))
  }
}

// Returns every text that's made of up to `most` of the pieces.
fn joined(pieces: [Text], most: Size) -> List<Text> {
  var all: List<Text> = [""], longest: List<Text> = [""]
  for _ in 0..most {
    longest = longest.flat_map(start => pieces.map(piece => start + piece))
    all.extend(longest)
  }

  all
}

// The usual 27, and the 18 with CR and DR.
fn without_unit() -> List<NumberConvention> {
  usual = NumberConvention.usual()
  usual + usual
    .filter(each => each.negative is :trailing_minus)
    .flat_map(each => [" DR", " CR"].map(word => number_pattern("{each}".replace("-", word))))
}

test "any few digits, signs and letters of CR and DR are read as the model reads them" {
  pieces: List<Text> = ["1", ".", " ", "-", "+", "CR", "dr", "D", "R"]
  expect_as_model(joined(pieces, 4), each(without_unit()))
}

test "any few digits, marks and signs are read as the model reads them" {
  pieces: List<Text> = ["0", "1", "250", ",", ".", " ", "'", "-", "+", "(", ")"]
  expect_as_model(joined(pieces, 4), each(without_unit()))
}

test "groups of every size are read as the model reads them, whatever marks are between them" {
  convention = each(without_unit())
  form = form_of(convention)
  own_mark = form.groups.replace("#", "").first_bytes(1) + ""
  groups: List<Text> = ["", "0", "7", "00", "34", "012", "500", "6789"]
  pieces = groups.flat_map(group => [own_mark + group, form.decimal_mark + group])
  unsigned = groups.flat_map(first => joined(pieces, 3).map(rest => first + rest))
  expect_as_model(unsigned.map(text => "{form.before}{text}{form.after}"), convention)
}

// ASCII, and the characters that look like a space, a mark, a sign or a digit.
fn strays() -> List<Text> {
  var all: List<Text> = [""]
  for code in 0..0x1_0000 {
    if code is 0..=0xbf | 0x2bc | 0x660..=0x66c | 0x2000..=0x2033 | 0x2212 | 0x3000
        | 0xff07..=0xff11 {
      all.push("{Char.of(u32(code)) else panic("it isn't a surrogate")}")
    }
  }

  all
}

test "a number with any one character added, changed or dropped is read as the model reads it" {
  convention = each(without_unit())
  form = form_of(convention)
  others = strays()
  for whole in ["5", written_groups(4, form.groups), written_groups(7, form.groups)] {
    unsigned = whole.replace("#", "1")
    for good in [unsigned, "{form.before}{unsigned}{form.decimal_mark}25{form.after}"] {
      for at in 0..=good.size {
        for dropped in 0..=min(1, good.size - at) {
          texts = others.map(stray => "{good[..at]}{stray}{good[at + dropped..]}")
          expect_as_model(texts, convention)
        }
      }
    }
  }
}

// This states the harm without the model, and on the entry as it was written.
test "no number is read from an entry that has a point or a comma with no digit after it" {
  starts: List<Text> = ["", "-", "\u{2212}", "+", "(", "( "]
  digits: List<Text> = ["", "0", "5", "1,250", "1.250", "1 250", "1'250", "12,34,567", "1.5", "1,5"]
  ends = joined([" ", "\u{a0}", "-", "\u{2212}", "+", ")", ",", "."], 2) + [" 5", "-5", "'5"]
  (start, mark) = (each(starts), each(".", ","))
  batch = digits.flat_map(before => ends.map(end => "{start}{before}{mark}{end}"))
  found = conventions.numbers(batch, allowed_bad: batch.size)
  expect found.survivors.size == 27
  for index, outcome in found.outcomes { expect (batch[index], outcome) == (batch[index], :bad) }
}

// Takes each pair off the ends of the text in turn. A mark that's left may touch a sign, or a unit
// that ends in $, £ or €.
fn peeled(text: Str, layers: [(Text, Text)]) -> Text? {
  var rest: Text = text
  for (before, after) in layers {
    inner = try rest.strip_prefix(before)?.strip_suffix(after)
    needs_gap = before.char_list().last() is some(c) and c is not '-' | '+' | '(' | '$' | '£' | '€'
    if needs_gap and (inner.starts_with(".") or inner.starts_with(",")) { return none }
    rest = unicode.trim(inner) + ""
  }

  rest
}

// Every value that the text could have, with the unit outside the sign, inside it or left out.
fn unit_model(
  text: Str,
  form: Form,
  signs: [(Text, Text, Text)],
  unit: (Text, Text),
) -> List<Text> {
  is_optional =
    ["%", "％", "\u{66a}", "‰", "‱", "¢"].all(part => not (unit.0 + unit.1).contains(part))
  var values = List<Text>()
  for (sign, before, after) in signs {
    var ways: List<List<(Text, Text)>> = [[unit, (before, after)], [(before, after), unit]]
    if is_optional { ways.push([(before, after)]) }
    for layers in ways {
      digits = peeled(text, layers) else continue
      if unsigned_model(sign, digits, form) is some(value) { values.push_unique(value) }
    }
  }

  values
}

test "any few digits, signs and units are read as the model reads them, and in one way at most" {
  bare = each("-#,###.##", "#.###,##-", "(# ###.##)", "####.## DR", "#'###.## CR")
  symbol: Text = each("$", "%", "¢/l", "kr", "Rs.", "R", "IDR")
  unit: (Text, Text) = if each(true, false) { (symbol, "") } else { ("", symbol) }
  form = form_of(number_pattern(bare))
  signs = signs_of(form)
  convention =
    number_pattern("{form.before}{unit.0}{form.groups}{form.decimal_mark}##{unit.1}{form.after}")
  var pieces: List<Text> = ["250", ".", " ", "-", "+", symbol]
  pieces.append(if bare.ends_with("R") { ["DR", "cr"] } else { ["(", ")"] })
  for padded in joined(pieces, 4) {
    text = unicode.trim(padded)
    actual: List<Text> = ["{convention.parse(text)}"] catch _ { [] }
    expect (convention, text, actual) == (convention, text, unit_model(text, form, signs, unit))
  }
}
