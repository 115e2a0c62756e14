// The list that a map or a filter returns, as it's put together from the batches' parts.

import ./parts { Part }

pub type Pieces<U> = List<List<U>>

pub spec fn flat<U: Exact>(pieces: [List<U>]) -> [U] {
  last = pieces.last() else return []
  flat(pieces[..pieces.size - 1]) + last
}

pub spec fn all_results<U>(parts: [Part<Pieces<U>>]) -> [U] {
  last = parts.last() else return []
  all_results(parts[..parts.size - 1]) + flat(last.value)
}

spec fn count_in_pieces<U>(parts: [Part<Pieces<U>>]) -> Int {
  parts.sum(part => part.value.sum(piece => piece.size))
}

// The items that are left may give no results, or may never be reached. So the list never has room
// for more than this many times the results so far.
const max_growth = 6

// Growing a long list copies it and holds both copies, so this forecasts how long it will be.
pub data Results<U: Owned> { items: List<U> = [], room: Size = 0 }

// Appends the next parts of a loop over `item_count` items.
pub fn Results.add(edit self, take parts: List<Part<Pieces<U>>>, item_count: Size) {
  claim identical(@items, old @items + all_results(parts))

  // However many items are left, it takes no room but in proportion to the results so far.
  claim @room == old @room or @room <= 6 * (old @items.size + count_in_pieces(parts))

  items_done = (parts.last() else return).batch.end
  needed = @items.size + parts.sum(part => part.value.sum(piece => piece.size))
  for k, part in take parts {
    spec before = @items
    for j, piece in take part.value {
      invariant identical(@items, before + flat((old parts)[k].value[..j]))

      if items_done == item_count and piece.size == needed and @items.is_empty() {
        @items = piece  // It has every result, so there's no need to copy it.
        continue
      }

      if needed > @room {
        @room = room_toward(forecast(needed, items_done, item_count), needed)
        @items.reserve_exact(@room - @items.size)
      }

      @items.append(piece)
    }
  }
}

// Room for an eighth more results than there would be at the rate so far, and for half as many
// again as there are now, but for no more than one from each item that's left.
fn forecast(result_count: Size, items_done: Size, item_count: Size) -> Size {
  most = result_count + (item_count - items_done)
  expected = F64(result_count) * max(1.125 * F64(item_count) / F64(items_done), 1.5)
  expected.to_int_clamped(result_count, most)
}

// A quarter of the `wanted` room, or a 16th and so on. If the list does get that long, it's then
// last copied when it's a quarter full.
fn room_toward(wanted: Size, result_count: Size) -> Size {
  require result_count <= wanted
  claim result_count <= result <= 6 * result_count

  var room = wanted
  while room > max_growth * result_count { room /= 4 }
  room
}

pub fn Results.into_list(take self) -> List<U> {
  claim identical(result, @items)

  if @items.size < @room / 2 { @items.shrink_to_fit() }
  take @items
}

pub proof fn flat_joins<U: Exact>(pieces: [List<U>], start: Int, middle: Int, end: Int) {
  require 0 <= start <= middle <= end <= pieces.size
  claim identical(flat(pieces[start..end]), flat(pieces[start..middle]) + flat(pieces[middle..end]))
  decreases end

  if middle < end { flat_joins(pieces, start, middle, end - 1) }
}
