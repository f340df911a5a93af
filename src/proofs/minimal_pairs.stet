// The lemmas that take the list of pairs from one page to the next.
part of minimal_pairs

pub proof fn cursor_keeps_its_place(place: Place) {
  claim paging.read_cursor<Place>(paging.cursor_at(place)) == place

  codec.base64_round_trip(json.encode(place), codec.base64_url_safe)
}

// What's cut from the end of a list comes after all that's kept.
proof fn cut_comes_after(pairs: [Pair], kept: Size) {
  require is_in_order(pairs), kept <= pairs.size
  claim every a: ConfirmedSign {
    every b: ConfirmedSign {
      if comes_after(a, b, pairs) or (lists(pairs, a, b) and not lists(pairs[..kept], a, b)) {
        comes_after(a, b, pairs[..kept])
      }
    }
  }
}
