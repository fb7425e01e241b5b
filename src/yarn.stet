// Yarn estimates. There are two ways to count the warp, each in a part of its own, and one to count
// the weft. This file has the totals that they all add to.
part yarn/own_warps, yarn/shared_warp, yarn/weft, proofs/yarn

import json { Json }
import ./cloth { Cloth, WarpStripe, WeftBand, is_dyed_weft }
import ./names { Color }
import ./palette { Colors }
import ./plan { Piece }
import ./template { Loom, Stripe }

pub data Yarn { color: Color, warp_m: Int = 0, weft_m: Int = 0, total_m: Int = 0 }
pub Yarn is Json

type Counts = Map<Color, Size>
type Totals = Map<Color, Yarn>

pub fn total(lists: [[Yarn]]) -> List<Yarn> {
  claim is_total_of(result, lists)

  var totals = Totals()
  for list in lists { add_all(edit totals, list) }
  listed(totals)
}

fn add_all(edit totals: Totals, list: [Yarn]) {
  proved require is_keyed(totals)
  claim is_keyed(totals)
  claim every color: Color {
    warp_in(totals, color) == warp_in(old totals, color) + warp_listed(list, color)
      and weft_in(totals, color) == weft_in(old totals, color) + weft_listed(list, color)
  }

  for i, yarn in list {
    invariant is_keyed(totals)
    invariant every color: Color {
      warp_in(totals, color) == warp_in(old totals, color) + warp_listed(list[..i], color)
        and weft_in(totals, color) == weft_in(old totals, color) + weft_listed(list[..i], color)
    }

    edit sum = totals.get_or_insert(yarn.color, Yarn { color: yarn.color })
    sum.warp_m += yarn.warp_m
    sum.weft_m += yarn.weft_m
  }
}

fn listed(totals: Totals) -> List<Yarn> {
  proved require is_keyed(totals)
  claim every color: Color {
    warp_listed(result, color) == warp_in(totals, color)
      and weft_listed(result, color) == weft_in(totals, color)
  }

  claim every yarn in result { yarn.total_m == yarn.warp_m + yarn.weft_m }

  list = totals.values().map(yarn => Yarn { ..yarn, total_m: yarn.warp_m + yarn.weft_m })
  prove every color: Color {
    warp_listed(list, color) == warp_in(totals, color)
      and weft_listed(list, color) == weft_in(totals, color)
  } by {
    map_sum_without(totals.entry_list(), color, entry => if entry.key == color {
      entry.value.warp_m
    } else {
      0
    })

    map_sum_without(totals.entry_list(), color, entry => if entry.key == color {
      entry.value.weft_m
    } else {
      0
    })

    prove warp_listed(list, color)
      == totals.entry_list().sum(entry => if entry.key == color { entry.value.warp_m } else { 0 })
    prove weft_listed(list, color)
      == totals.entry_list().sum(entry => if entry.key == color { entry.value.weft_m } else { 0 })
  }

  list.sorted_by(yarn => yarn.color)
}

// Adds the allowance to a length, and rounds it up.
fn meters(length: Size, per_meter: Size, loom: Loom) -> Int {
  require per_meter >= 1
  claim (result - 1) * per_meter * 100
    < length * (100 + loom.allowance_percent)
    <= result * per_meter * 100

  (length * (100 + loom.allowance_percent)).ceil_div(100 * per_meter)
}

// The rest says what a list of yarn adds up to, for the claims here and in the parts.

pub spec fn is_total_of(list: [Yarn], parts: [[Yarn]]) -> Bool {
  list.all(yarn => yarn.total_m == yarn.warp_m + yarn.weft_m) and every color: Color {
    warp_listed(list, color) == parts.sum(part => warp_listed(part, color))
      and weft_listed(list, color) == parts.sum(part => weft_listed(part, color))
  }
}

pub spec fn warp_listed(list: [Yarn], color: Color) -> Int {
  list.sum(yarn => if yarn.color == color { yarn.warp_m } else { 0 })
}

pub spec fn weft_listed(list: [Yarn], color: Color) -> Int {
  list.sum(yarn => if yarn.color == color { yarn.weft_m } else { 0 })
}
