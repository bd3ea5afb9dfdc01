// The layout of a spot's word. No other file knows which of its 16 bits is which.
//
// It has a field of four bits for each Side, whose low three are the move to that side:
//
//   bit   15   14-12   11   10-8    7    6-4    3    2-0
//        spare south  spare north spare  east spare  west
//
// - In a room, the spare bits have the spot's group, if its chunk has only a few.
// - On the board, a spare bit is set if the move beside it leaves the chunk. There, a whole word
//   may also be `pending` or `closed`.
import ./geometry { Side, chunk_side }
import ./lanes { Lane }

// A move is `level` plus the change in rank, if there's one landing and that change is at most 2.
// Otherwise it's `blocked`, or `unusual` if the next column has to be searched. That leaves 6,
// which is never a move.
pub type Move = Int where 0 <= it <= 7

pub const blocked = 0
pub const level = 3
pub const unusual = 7
pub const most_change = 2

pub inline fn is_usual(move: Move) -> Bool { (move - level).abs() <= most_change }

// The move that lands on just one spot, which is some ranks higher.
pub inline fn move_for(change: Int) -> Move {
  // This is what keeps a spot's word from being mistaken for `closed`.
  claim result != 6

  if change.abs() <= most_change { level + change } else { unusual }
}

// The move that undoes a usual one.
pub inline fn move_back(move: Move) -> Int { 2 * level - move }

// How many bits lie under a side's field. Hot loops keep this in place of the Side.
pub type Shift = Int where 0 <= it <= 12 and it & 3 == 0

pub inline fn shift_of(side: Side) -> Shift { 4 * Int(side) }

// Opposite sides' numbers differ only in their lowest bit.
pub inline fn opposite_shift(shift: Shift) -> Shift { shift ^ 4 }

// A field is a move, plus `spare` if its spare bit is set.
pub const spare = 8
pub const field_values = 16

pub inline fn field_at(word: u16, shift: Shift) -> Int { (Int(word) >> shift) & 15 }

pub inline fn move_at(word: u16, shift: Shift) -> Move { Int(word >> shift) & 7 }

pub inline fn move_in(word: u16, side: Side) -> Move { move_at(word, shift_of(side)) }

// Makes a word with one side's field, and 0 in the others.
pub inline fn on_side(side: Side, field: u16) -> u16 { field <<% shift_of(side) }

// The bits of one move, before they're put on a side.
pub const move_mask: u16 = 7

// This shifts only constants, so it's quicker than `move_in` for a whole line of words.
pub inline fn has_move(word: u16, side: Side, move: u16) -> Bool {
  word & on_side(side, move_mask) == on_side(side, move)
}

const move_bits: u16 = 0x7777
const spare_bits: u16 = 0x8888

// Keeps a word's moves, and takes its spare bits from `group_bits` or `leaving_bits`.
pub inline fn with_spare(word: u16, bits: u16) -> u16 { word & move_bits | bits }

pub inline fn spare_of(word: u16) -> u16 { word & spare_bits }

// This isn't 0 if any of a word's moves is unusual. The shift puts each move's top bit over its
// middle one, and 0x2222 keeps the middle bits. Both are set only in 7, and in 6, which is no move.
pub inline fn unusual_bits(word: u16) -> u16 {
  claim (result != 0)
    == (word & 7 >= 6 or word >> 4 & 7 >= 6 or word >> 8 & 7 >= 6 or word >> 12 & 7 >= 6) by bits

  word & word >> 1 & 0x2222
}

// The word of a square that has to be looked up in its area. A spot whose moves are all unusual may
// have the same word, which does no harm, since it has to be looked up too.
pub const pending: u16 = 0x7777

// The word of a square that the search mustn't visit, or has visited. It has 6 on every side, so no
// spot has it.
pub const closed: u16 = 0x6666

// The spare bits can tell this many groups apart.
pub const few_groups = 16

// Spreads a group's number over the spare bits, from its lowest bit in bit 3 to its highest in 15.
pub inline fn group_bits(group: Int) -> u16 {
  require 0 <= group < few_groups
  claim result & move_bits == 0 and group_in(result) == group

  u16((group & 1) << 3 | (group & 2) << 6 | (group & 4) << 9 | (group & 8) << 12)
}

// 0x249 has the bits 0, 3, 6 and 9, so multiplying by it adds up four shifted copies of the spare
// bits. Those bring bit 3 to 12, 7 to 13, 11 to 14 and 15 to 15. The other copies all land outside
// 12 to 15, and no two on the same bit, so nothing carries.
pub inline fn group_in(word: u16) -> Int { (((Int(word) & spare_bits) * 0x249) >> 12) & 15 }

// Puts a field on each side by which a step from the column (x, z) would leave its chunk.
inline fn on_borders(x: Lane, z: Lane, field: u16) -> u16 {
  last = chunk_side - 1
  on_side(:west, if x == 0 { field } else { 0 })
    | on_side(:east, if x == last { field } else { 0 })
    | on_side(:north, if z == 0 { field } else { 0 })
    | on_side(:south, if z == last { field } else { 0 })
}

// The spare bits that a column's words have on the board.
pub inline fn leaving_bits(x: Lane, z: Lane) -> u16 { on_borders(x, z, spare) }

// The bits of a column's words that are moves within its chunk.
pub inline fn inner_bits(x: Lane, z: Lane) -> u16 { move_bits & ~on_borders(x, z, move_mask) }
