// Accepts the drops that a team's list names, and finds the lines that it doesn't need.
import cli
import io
import unicode
import ./findings { Finding }

pub data Entry { line: Size, name: Text, reason: Text }

pub type AcceptList {
  pub readonly entries: List<Entry>,
  first_by_name: Map<Text, Size>,  // a position in `entries`
  used: Set<Text> = Set(),         // the names that have covered a finding
}
  claim is_index_of(@entries, @first_by_name)
  claim every method {
    @entries == old @entries and every name in old @used { @used.has(name) }
  }

spec fn is_index_of(entries: [Entry], first_by_name: Map<Text, Size>) -> Bool {
  (every name, at in first_by_name { at < entries.size and entries[at].name == name })
    and every at, entry in entries { first_by_name.get(entry.name) is some(first) and first <= at }
}

pub data NoReason { line: Size, name: Text }

// Returns none for a line that's skipped.
fn parse_entry(line: Size, text: Str) -> Entry? {
  words = unicode.trim(text)
  if words.is_blank() or words.starts_with("#") { return none }
  (name_end, _) = unicode.char_indices(words).first_where(((_, c)) => c.is_space())
    else fail NoReason { line, name: words }
  entry = Entry { line, name: words[..name_end], reason: unicode.trim(words[name_end..]) }
  if entry.reason.is_blank() { fail NoReason { line, name: entry.name } }
  entry
}

pub fn parse(text: Str) -> List<Entry> {
  var entries = List<Entry>()
  for index, line in text.trim_prefix("\u{feff}").lines() {
    if parse_entry(index + 1, line) is some(entry) { entries.push(entry) }
  }

  entries
}

pub data FaultyList { message: Text }

pub fn load(file: cli.File) -> List<Entry> {
  text = io.read_text(file.path())
  parse(text) catch e {
    fail FaultyList { message: "{file.text()}:{e.line}: {e.name} has no reason" }
  }
}

pub fn AcceptList.new(take entries: List<Entry>) -> AcceptList {
  claim result.entries == entries

  var first_by_name = Map<Text, Size>()
  for at, entry in entries {
    invariant is_index_of(entries[..at], first_by_name)

    if not first_by_name.has(entry.name) { first_by_name[entry.name] = at }
  }

  AcceptList { entries, first_by_name }
}

pub spec fn covers(entry: Entry, finding: Finding) -> Bool {
  finding.list_names.has(entry.name) and finding.is_dropped and finding.kind != :mistaken
}

// Returns the reason on the first line that accepts the finding, if any does.
pub fn AcceptList.accept(edit self, finding: Finding) -> Text? {
  claim result == @entries.first_where(entry => covers(entry, finding))?.reason

  // Each line that covers it is in use from now on, and no other line becomes so.
  claim every entry in @entries {
    @used.has(entry.name) == ((old @used).has(entry.name) or covers(entry, finding))
  }

  if not finding.is_dropped or finding.kind == :mistaken { return none }
  first = try finding.list_names.filter_map(name => @first_by_name.get(name)).min()
  @used.extend(finding.list_names)
  @entries[first].reason
}

pub fn AcceptList.unused(self) -> List<Entry> {
  @entries.filter(entry => not @used.has(entry.name))
}
