// Reads a definition from text, which has one declaration or row on each line.
//
//     input cart
//     quantity total = cart
//     table discount
//       bulk | total >= 100 | total -= 10% * cart  # A comment.
//       none | total < 100
//     prefer lowest total

import ./definition { Definition, InvalidRules, Preference, Quantity, Row, Table }

type BadLine { problem: Text }

// The first word of a declaration.
type Keyword = input | quantity | table | prefer

pub fn parse(text: Str) -> Definition fails InvalidRules {
  var definition = Definition {}
  plain = normalized(text)
  for index, line in plain.lines() {
    (content, _) = line.cut('#')
    if content.is_blank() { continue }
    add_line(edit definition, content) catch e {
      fail InvalidRules { place: "line {index + 1}", problem: e.problem }
    }
  }

  definition
}

// Drops a byte order mark, and makes each no-break space an ordinary one and each line ending LF.
fn normalized(text: Str) -> Text {
  var plain = text.trim_prefix("\u{feff}").replace("\u{a0}", " ")

  // CR LF goes first, so that it's one ending, and a CR before any other ending is its own.
  for ending in ["\r\n", "\r", "\u{2028}", "\u{2029}"] { plain = plain.replace(ending, "\n") }
  plain
}

fn add_line(edit definition: Definition, line: Str) {
  (head, after_bar) = line.cut('|')
  (word, rest) = first_word(head)
  keyword = Keyword.from_name(word)
  if after_bar is some(cells) {
    // As a row, this would always fit, and what it was meant to declare would be lost.
    if keyword is not none and cells.split('|').all(cell => cell.is_blank()) {
      fail BadLine { problem: "a declaration takes no |" }
    }

    return add_row(edit definition, line)
  }

  match keyword {
    some(:input) => for name in rest.split(',') { definition.inputs.push(name.trim()) }
    some(:quantity) => {
      (name, start) = rest.cut('=')
      definition.quantities.push(Quantity { name: name.trim(), start: (start else "0").trim() })
    }
    some(:table) => definition.tables.push(Table { name: rest, rows: [] })
    some(:prefer) => definition.preferences.push(parse_preference(rest))
    none => fail BadLine { problem: "expected input, quantity, table, prefer, or a row with a |" }
  }
}

fn add_row(edit definition: Definition, line: Str) {
  edit table = definition.tables.last() else fail BadLine { problem: "a row has to follow a table" }
  table.rows.push(match line.split('|').map(cell => cell.trim())[..] {
    [name, conditions] => Row { name, conditions }
    [name, conditions, adjustments] => Row { name, conditions, adjustments }
    else => fail BadLine { problem: "a row is written as name | conditions | adjustments" }
  })
}

fn parse_preference(text: Str) -> Preference {
  (kind, name) = first_word(text)
  match kind {
    "lowest" => :lowest(name)
    "highest" => :highest(name)
    "earliest" => :earliest(name)
    else => fail BadLine { problem: "expected lowest, highest or earliest after prefer" }
  }
}

// Returns the first word of a text, and what follows it.
fn first_word(text: Str) -> (Str, Str) {
  trimmed = text.trim()
  end = trimmed.find_in(ascii_set(" \t")) else trimmed.size
  (trimmed[..end], trimmed[end..].trim())
}
