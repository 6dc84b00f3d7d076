// The generator behind the `random` instruction, which is SplitMix64 (prng.di.unimi.it). Its state
// is one word, so a row of lanes draws in a few vector instructions. It isn't fit for secrets.

// How far a lane has got in its pixel's random numbers.
pub type Stream = u64

// This is odd, so adding it goes through every word before it comes back.
const stride: u64 = 0x9e37_79b9_7f4a_7c15

// Each part is scrambled before the next is added, so that no seed gives another's picture, moved
// along, and no row gives another's.
pub inline fn first_stream(seed: Int, column: F64, row: F64) -> Stream {
  of_row = scrambled(scrambled(u64.wrap(seed)) +% row.bits())
  scrambled(of_row +% column.bits())
}

pub inline fn next_stream(stream: Stream) -> Stream { stream +% stride }

// Returns the number that's drawn at this point in a stream, which is a multiple of 2^-52.
pub inline fn number_at(stream: Stream) -> F64 {
  claim 0.0 <= result < 1.0

  F64(scrambled(stream) >> 12) * F64.epsilon()
}

// No two words give the same result, and each bit of the word changes about half of the result's.
inline fn scrambled(word: u64) -> u64 {
  once = (word ^ (word >> 30)) *% 0xbf58_476d_1ce4_e5b9
  twice = (once ^ (once >> 27)) *% 0x94d0_49bb_1331_11eb
  twice ^ (twice >> 31)
}
