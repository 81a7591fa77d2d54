// Finds the valid plan of fewest bytes for any menu, or the reason that there's none. Like
// plain/reach.stet, it works out exactly which states a valid start can be in.
//
// It doesn't track how long a quality has lasted. A state either keeps its quality for one more
// piece, or crosses a whole leg, after which it's free to change.

part proofs/smallest

import ../../rate_allocator { PlanError }
import ../common/bridges
import ../common/front { State }
import ../common/menu { Menu, is_laid_out }
import ../common/pick_rules {
  anchor_at, is_deserved, is_picked, is_steady, is_valid, level_at, max_jump_at, plays, quality_at,
  spent_on, steady_since,
}
import ../common/seams { Seam }
import ../search/legs { Leg, are_legs, crossed, pick_of, played, stepped }

// A state in which a piece can start, and a quality that the piece may then take. A column has a
// piece's entries, less those that another of the same quality beats.
data Entry { quality: i32, state: State }

pub fn smallest_plan(menu: Menu, legs: [List<Leg>]) -> List<Size> fails PlanError {
  proved require are_legs(menu, legs)
  claim if succeeds { is_valid(menu, result) }
  claim if fails reason { is_deserved(menu, reason) }
  claim never panics
  claim terminates

  if menu.piece_count() == 0 { return [] }

  // As in plain/reach.stet, a few states are nearly always enough to find a plan.
  var width = 4
  loop {
    decreases (1 << 50) - width

    (columns, is_complete) = explore(menu, legs, width)
    (last, needed) = cheapest_end(menu, columns[columns.size - 1])
    if needed <= menu.budget { return walk(menu, legs, columns, last) }
    if is_complete {
      prove every picks: List<Size> {
        if plays(menu, picks, columns.size) { spent_on(menu, picks, columns.size) >= needed }
      } by {
        no_end_is_missed(menu, columns, picks, columns.size - 1, true)
      }

      fail :budget_too_small(needed)
    }

    width *= 4
  }
}

// Keeps up to `width` entries for each piece and quality, and says whether that was all of them.
// The fullest is always kept, so a failure here doesn't depend on the width.
fn explore(menu: Menu, legs: [List<Leg>], width: Size) -> (List<List<Entry>>, Bool)
    fails PlanError {
  require width > 0
  proved require are_legs(menu, legs) and menu.piece_count() > 0
  spec count = menu.piece_count()
  claim if succeeds {
    result.0.size == count
      and are_columns(menu, result.0, false)
      and (if result.1 { are_columns(menu, result.0, true) } else { width < 1 << 48 })
      and any entry in result.0[count - 1] { entry.after(menu, count - 1, count) is not none }
  }

  claim if fails reason { is_deserved(menu, reason) }
  claim never panics
  claim terminates

  start = State { level: menu.initial, spent: 0 }
  first = menu.qualities(0).map(quality => Entry { quality, state: start })
  var columns: List<List<Entry>> = [first], is_complete = true
  loop {
    // The columns so far are right, and complete unless some entry has been dropped.
    invariant 0 < columns.size <= count and are_columns(menu, columns, false)
    invariant if is_complete { are_columns(menu, columns, true) } else { width < 1 << 48 }
    decreases count - columns.size

    piece = columns.size
    stayed = all_stepped(menu, piece - 1, columns[piece - 1])
    if stayed.is_empty() {
      prove every picks: List<Size> {
        if plays(menu, picks, piece) { false }
      } by {
        no_end_is_missed(menu, columns, picks, piece - 1, false)
      }

      fail bridges.refusal_of(menu) else :starvation_unavoidable(piece - 1)
    }

    if piece == menu.piece_count() { return (columns, is_complete) }

    seam = menu.seam(piece)
    held = all_crossed(menu, legs, piece, columns[max(seam.anchor, 0)])
    (column, kept_all) = column_of(seam, menu.qualities(piece), stayed, held, width)
    proof column_is_right(menu, columns, stayed, held, column, false)
    proof column_is_right(menu, columns, stayed, held, column, kept_all)
    columns.push(column)
    if not kept_all { is_complete = false }
  }
}

// What a piece's entries come to once it has played.
fn all_stepped(menu: Menu, piece: Size, column: [Entry]) -> List<Entry> {
  require piece < menu.piece_count()
  claim are_played(menu, column, piece, piece + 1, result)
  claim never panics

  column.filter_map(entry => Entry {
    ..entry,
    state: try stepped(menu, piece, entry.quality, entry.state),
  })
}

// What the entries of a piece's anchor come to at the end of its legs.
fn all_crossed(menu: Menu, legs: [List<Leg>], piece: Size, column: [Entry]) -> List<Entry> {
  proved require are_legs(menu, legs) and piece < legs.size
  claim are_played(menu, column, anchor_at(menu, piece), piece, result)
  claim never panics

  column.filter_map(entry => {
    Entry { ..entry, state: try crossed(menu, legs, piece, entry.quality, entry.state) }
  })
}

// The states have been refilled already, so gathering them needs no capacity.
const any_level = (1 << 56) - 1

// The entries that `stayed` have to keep their quality, and those that were `held` may change it.
fn column_of(
  seam: Seam,
  qualities: [i32],
  stayed: [Entry],
  held: [Entry],
  width: Size,
) -> (List<Entry>, Bool) {
  require width > 0
  claim every entry in result.0 { is_fed(seam, stayed, held, entry) }
  claim every quality in qualities { takes_in(seam, stayed, held, quality, result.0, result.1) }
  claim result.1 or width < 1 << 48
  claim never panics

  var column = List<Entry>(), sources = List<State>(), best = List<State>(), kept_all = true
  for i, quality in qualities {
    invariant every j in 0..i { takes_in(seam, stayed, held, qualities[j], column, kept_all) }

    find_sources(seam, stayed, held, quality, edit sources)
    if not front.gather(sources, 0, any_level, width, edit best) { kept_all = false }
    add_entries(edit column, quality, best)
  }

  (column, kept_all)
}

fn find_sources(
  seam: Seam,
  stayed: [Entry],
  held: [Entry],
  quality: i32,
  edit sources: List<State>,
) {
  claim every state in sources { is_fed(seam, stayed, held, Entry { quality, state }) }
  claim every entry in stayed {
    if entry.quality == quality { sources.has(entry.state) }
  }

  claim every entry in held {
    if seam.spans(entry.quality, quality) { sources.has(entry.state) }
  }

  sources.clear()
  for entry in stayed {
    if entry.quality == quality { sources.push(entry.state) }
  }

  for entry in held {
    if seam.spans(entry.quality, quality) { sources.push(entry.state) }
  }
}

fn add_entries(edit column: List<Entry>, quality: i32, states: [State]) {
  claim every entry in column {
    (old column).has(entry) or (entry.quality == quality and states.has(entry.state))
  }

  claim every entry in old column { column.has(entry) }
  claim every state in states { column.has(Entry { quality, state }) }

  for state in states { column.push(Entry { quality, state }) }
}

// The last piece's entry that leads to the least total, and that total.
fn cheapest_end(menu: Menu, column: [Entry]) -> (Entry, Size) {
  spec count = menu.piece_count()
  proved require count > 0
    and any entry in column { entry.after(menu, count - 1, count) is not none }
  claim column.has(result.0) and result.0.after(menu, count - 1, count)?.spent == result.1
  claim every entry in column {
    if entry.after(menu, count - 1, count) is some(end) { end.spent >= result.1 }
  }

  claim never panics

  var best: (Entry, Size)? = none
  for i, entry in column {
    invariant every j in 0..i {
      if column[j].after(menu, count - 1, count) is some(other) {
        best is some((_, total)) and total <= other.spent
      }
    }

    end = stepped(menu, menu.piece_count() - 1, entry.quality, entry.state) else continue
    if best is some((_, least)) and least <= end.spent { continue }
    best = (entry, end.spent)
  }

  best else panic("explore leaves a way through the last piece")
}

// A piece, and one of its entries.
data Origin { piece: Size, entry: Entry }

// Traces an entry of the last piece back to the start.
fn walk(menu: Menu, legs: [List<Leg>], columns: [List<Entry>], last: Entry) -> List<Size> {
  spec count = menu.piece_count()
  proved require are_legs(menu, legs)
    and columns.size == count > 0
    and are_columns(menu, columns, false)
  proved require columns[count - 1].has(last) and last.after(menu, count - 1, count) is not none
  claim result.size == count and plays(menu, result, count)
  claim last.after(menu, count - 1, count)?.spent == spent_on(menu, result, count)
  claim never panics

  var picks = List<Size>.filled(columns.size, 0)
  var origin = Origin { piece: columns.size - 1, entry: last }
  spec var origins = range_list(0, count + 1).map(_ => origin)
  for piece in reverse 0..picks.size {
    invariant origins[piece] == origin
      and origins[count] == Origin { piece: count - 1, entry: last }
    invariant if piece > 0 {
      origin.piece < piece
        and columns[origin.piece].has(origin.entry)
        and origin.entry.after(menu, origin.piece, piece) is not none
    }

    invariant every i in piece..count { is_link(menu, i, picks[i], origins[i], origins[i + 1]) }

    picks[piece] = pick_of(menu, piece, origin.entry.quality)
      else panic("a leg only has pieces that offer its quality")
    if origin.piece == piece and piece > 0 { origin = origin.source(menu, legs, columns) }
    spec origins = origins.with_item_at(piece, origin)
  }

  proof links_play(menu, picks, origins, count)
  picks
}

// The entry that this one came from.
fn Origin.source(self, menu: Menu, legs: [List<Leg>], columns: [List<Entry>]) -> Origin {
  proved require are_legs(menu, legs)
    and columns.size == legs.size
    and are_columns(menu, columns, false)
  proved require 0 < @piece < columns.size and columns[@piece].has(@entry)
  claim @comes_from(menu, result) and columns[result.piece].has(result.entry)
  claim never panics

  seam = menu.seam(@piece)
  prove is_column(
    menu,
    @piece,
    columns[@piece - 1],
    columns[max(seam.anchor, 0)],
    columns[@piece],
    false,
  )
  for entry in columns[@piece - 1] {
    if entry.quality == @entry.quality
        and stepped(menu, @piece - 1, entry.quality, entry.state) == @entry.state {
      return Origin { piece: @piece - 1, entry }
    }
  }

  for entry in columns[seam.anchor] {
    if seam.spans(entry.quality, @entry.quality)
        and crossed(menu, legs, @piece, entry.quality, entry.state) == @entry.state {
      return Origin { piece: seam.anchor, entry }
    }
  }

  panic("every entry comes from an earlier one")
}
