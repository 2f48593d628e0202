// The findings as text for a person to read. Entries are numbered from 1 here.

part of findings

const names_per_line = 5

// Describes the verdict, the survivors, the entries that they dispute or can't read, and each
// rejected convention. A list of entries is cut off after `max_listed`, and says how many are left.
pub fn Findings.report(self, max_listed: Size = 10) -> Text {
  var lines: List<Text> = [@headline()]
  if @years is some(years) { lines.push("Years: {years}") }
  if @unit() is some(unit) { lines.push("Unit: {spelled_out(unit)}") }
  if not @is_unreadable() {
    add_section(edit lines, "Surviving:", name_lines(@survivors, "  "))
  }

  add_section(
    edit lines,
    "To settle it, find out what is meant by:",
    @examples().flat_map(index => @example_lines(index)),
  )
  add_section(
    edit lines,
    "Disputed:",
    listed(@disputed(), max_listed, "  ", index => @dispute_line(index)),
  )
  if not @survivors.is_empty() {
    add_section(
      edit lines,
      "Bad under every survivor:",
      listed(@bad(), max_listed, "  ", index => @label(index)),
    )
  } else if @closest() is some(convention) {
    bad = @bad_entries(convention)
    title =
      "Closest is {name_of(convention)}, with {bad.size.with_noun("bad entry", "bad entries")}:"
    add_section(edit lines, title, listed(bad, max_listed, "  ", each => @flaw_line(each)))
  }

  add_section(edit lines, "Rejected:", @rejection_lines(max_listed))
  lines.join("\n")
}

fn Findings.headline(self) -> Text {
  batch = "{@batch.size.with_noun("entry", "entries")}, of which {@allowed_bad} may be bad"
  explain = @survivors.size.with_noun("convention explains", "conventions explain")
  match @verdict() {
    :settled => "Settled: {explain} {batch}."
    :ambiguous => "Ambiguous: {explain} {batch}."
    :unexplained if @is_unreadable() => "Unexplained: no entry can be read in a batch of {batch}."
    :unexplained => "Unexplained: no convention explains {batch}."
  }
}

fn Findings.example_lines(self, index: Size) -> List<Text> {
  var lines: List<Text> = ["  {@label(index)}"]
  for reading in @readings(index) {
    lines.push("    is {meaning(reading.value)} under")
    lines.append(name_lines(reading.conventions, "      "))
  }

  lines
}

fn Findings.dispute_line(self, index: Size) -> Text {
  "{@label(index)} is {@readings(index).map(reading => meaning(reading.value)).join(" or ")}"
}

// Most candidates fall to the same few entries, so those that do are shown together.
fn Findings.rejection_lines(self, max_listed: Size) -> List<Text> {
  var groups = Map<List<BadEntry>, List<C>>(), lines = List<Text>()
  for each in @rejected {
    groups.get_or_insert(each.ruled_out_by, []).push(each.convention)
  }

  for ruled_out_by, conventions in groups {
    lines.append(name_lines(conventions, "  "))
    lines.append(@reason_lines(ruled_out_by, max_listed))
  }

  lines
}

// An entry that no survivor can read either doesn't say why a convention lost, so those are the
// first to be left out. The rest stay in the batch's order.
fn Findings.reason_lines(self, ruled_out_by: [BadEntry], max_listed: Size) -> List<Text> {
  var entries = ruled_out_by.sorted_by(bad => @outcomes[bad.index] is :bad)
  entries[..min(max_listed, entries.size)].sort_by(bad => bad.index)
  listed(entries, max_listed, "    ", bad => @flaw_line(bad))
}

fn Findings.flaw_line(self, bad: BadEntry) -> Text { "{@label(bad.index)} {bad.flaw}" }

fn Findings.label(self, index: Size) -> Text { "#{index + 1} {quoted(@batch[index])}" }

fn meaning<Value: Shown>(value: Value?) -> Text {
  if value is some(known) { "{known}" } else { "a bad entry" }
}

fn quoted(entry: Str) -> Text {
  "\"" + spelled_out(entry.replace("\\", "\\\\").replace("\"", "\\\"")) + "\""
}

fn name_of<C: Convention>(convention: C) -> Text { spelled_out("{convention}") }

// An entry or a unit is outside text, which mustn't be able to add lines to the report or control a
// terminal. Nor may an entry look good when it's bad for a character that can't be seen.
fn spelled_out(outside: Str) -> Text {
  var text = ""
  for c in outside.chars {
    if c.is_unsafe_to_print() or not unicode.is_printable(c) or unicode.is_default_ignorable(c) {
      text.add("\\u\{{Int(c).hex(1)}}")
    } else {
      text.push_char(c)
    }
  }

  text
}

// Patterns have commas and spaces in them, so bars separate them.
fn name_lines<C: Convention>(conventions: [C], indent: Str) -> List<Text> {
  conventions.chunks(names_per_line)
    .map(some_of => "{indent}{some_of.map(each => name_of(each)).join(" | ")}")
}

fn listed<Item>(
  items: [Item],
  max_listed: Size,
  indent: Str,
  line: fn(Item) -> Text,
) -> List<Text> {
  var lines = items.first_items(max_listed).map(item => "{indent}{line(item)}")
  if items.size > max_listed { lines.push("{indent}and {items.size - max_listed} more") }
  lines
}

fn add_section(edit lines: List<Text>, title: Str, take body: List<Text>) {
  if body.is_empty() { return }
  lines.push("")
  lines.push(title)
  lines.append(body)
}
