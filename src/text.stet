// How amounts, lists and tables are written for people.
import unicode
import ./content { Share }

pub fn money(cents: i128) -> Text {
  sign = if cents < 0 { "-" } else { "" }
  "{sign}{(cents.abs() / 100).text().with_commas()}.{Int(cents.abs() % 100).zero_pad(2)}"
}

pub fn percent(share: Share) -> Text { "{share / 100}.{(share % 100).zero_pad(2)}%" }

// The keys of both maps, sorted.
pub fn keys_in_either<K: Key + Ordered + Copy + Owned, V>(a: Map<K, V>, b: Map<K, V>) -> List<K> {
  Set.of(a.keys() + b.keys()).keys().sorted()
}

pub fn page(lines: [Text]) -> Text { lines.map(line => "{line}\n").join("") }

pub fn indented_table(rows: [List<Text>], alignments: [unicode.Align]) -> Text {
  page(unicode.format_table(rows, alignments).lines().map(line => "  {line.trim_end()}"))
}

expect money(123_456_789) == "1,234,567.89"
expect money(-5) == "-0.05"
expect percent(6205) == "62.05%"
