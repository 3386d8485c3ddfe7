// Trailing words are those that follow a begin mark with no warning. They may be about the stretch
// or about the place. So they stay where they are, which is now where the stretch ends, and the
// rider is pointed to them.
import unicode
import ./added { LinesByPlace }
import ./marks { Remark }
import ./route { Item, Route }

fn has_words(item: Item) -> Bool {
  item is :phrase(:words(text)) and text.chars.any(c => unicode.is_letter(c) or unicode.is_digit(c))
}

fn is_blank(warning: Remark) -> Bool {
  warning.all(phrase => phrase is :words(text) and text.is_blank())
}

// Returns the indexes of the stretches that have no warning, and have words after their last mark.
fn stretches_with_trailing_words(route: Route) -> Set<Size> {
  var found = Set<Size>()
  for at, place in route.places {
    last_words = place.items.find_last_where(has_words) else continue
    for item in place.items[..last_words] {
      :boundary(index) = item else continue
      stretch = route.stretches[index]
      if stretch.last == at and is_blank(stretch.warning) { found.add(index) }
    }
  }

  found
}

// The route has been reversed. A place's lines are in the order of its marks.
pub fn by_place(route: Route) -> LinesByPlace {
  with_words = stretches_with_trailing_words(route)
  var found: LinesByPlace = Map()
  for at, place in route.places {
    for item in place.items {
      :boundary(index) = item else continue
      stretch = route.stretches[index]
      if stretch.first != at or not with_words.has(index) { continue }
      found.get_or_insert(at, []).push(:trailing_words(stretch.kind, route.places[stretch.last].km))
    }
  }

  found
}
