// The directory of destinations: a CSV file with a row for each name of each place.
import csv
import unicode
import ./input { BadLine }
import ./phrase_index { PhraseIndex }
import ./places { Place }
import ./words { Phrase }

// A name as it's first spelled in the file.
pub data Spelling { text: Text, line: Size }

pub type Directory {
  pub readonly by_id: Map<Text, Frozen<Place>>,
  pub readonly by_name: PhraseIndex<Frozen<Place>>,
  pub readonly names: Map<Phrase, Spelling>,
}
  claim every id, place in @by_id { place.id == id }

  // A name only leads to places that have it.
  claim every name: Phrase {
    every place in @by_name.get(name) { place.names.has(name) and @by_id.get(place.id) == place }
  }

  // And it leads to all of them.
  claim every _, place in @by_id {
    every name in place.names { @by_name.get(name).has(place) }
  }

data Row { id: Text, name: Phrase, spelling: Spelling }

pub fn parse(text: Str) -> Directory {
  rows = read_rows(text) catch csv.ParseError(e) {
    fail BadLine { line: e.line, message: "{e.kind.message()}" }
  }

  of_rows(rows)
}

fn of_rows(rows: [Row]) -> Directory {
  // A place has every name that's listed for its id, so no namesake can pass for a stranger.
  claim every row in rows {
    result.by_id.get(row.id) is some(place) and place.names.has(row.name)
  }

  var directory = Directory { by_id: Map(), by_name: PhraseIndex.new(), names: Map() }
  var drafts = Map<Text, Place>()
  for at, row in rows {
    invariant every id, draft in drafts { draft.id == id }
    invariant every done in rows[..at] {
      drafts.get(done.id) is some(draft) and draft.names.has(done.name)
    }

    name = row.name
    edit place =
      drafts.get_or_insert(row.id, Place { id: row.id, title: row.spelling.text, names: [] })
    place.names.push_unique(name)
    if not directory.names.has(name) { directory.names[name] = row.spelling }
  }

  for id, draft in drafts {
    invariant every done, place in directory.by_id { place.id == done and not _rest.has(done) }
    invariant every done, drafted in drafts {
      _rest.has(done) or directory.by_id.get(done)?.names == drafted.names
    }

    place = Frozen.of(draft)
    spec before = directory
    directory.by_id[id] = place
    for at, name in place.names {
      invariant every done in place.names[..at] { directory.by_name.get(done).has(place) }
      invariant every other: Phrase {
        every known in before.by_name.get(other) { directory.by_name.get(other).has(known) }
      }

      invariant every other: Phrase {
        every known in directory.by_name.get(other) {
          before.by_name.get(other).has(known) or (known == place and place.names.has(other))
        }
      }

      directory.by_name.add(name, place)
    }
  }

  directory
}

fn read_rows(text: Str) -> List<Row> {
  var reader = csv.named_reader(text, ',')
  id_column = find_column(reader.names, "id")
  name_column = find_column(reader.names, "name")
  var rows = List<Row>()
  while reader.next() {
    id = unicode.trim(reader.row[id_column])
    if id.is_empty() {
      fail BadLine { line: reader.line, message: "the id is empty" }
    }

    spelling = Spelling { text: unicode.trim(reader.row[name_column]), line: reader.line }
    rows.push(Row { id, name: input.phrase(spelling.text, spelling.line), spelling })
  }

  rows
}

fn find_column(header: [Text], name: Str) -> Size {
  header.find_where(cell => cell.trim().equals_no_case_ascii(name))
    else fail BadLine { line: 1, message: "the header has no column called {name}" }
}
