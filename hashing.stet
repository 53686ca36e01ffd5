// The hash of a connection, which is XXH64 with a seed of 0.
//
// Most connections are two addresses, two ports and a protocol. For those two sizes, the hash is
// written out with no loops or calls, so that the processor can work on several packets at once.
import xxh

pub const ipv4_size = 13
pub const ipv6_size = 37

const prime1: u64 = 0x9e37_79b1_85eb_ca87
const prime2: u64 = 0xc2b2_ae3d_27d4_eb4f
const prime3: u64 = 0x1656_67b1_9e37_79f9
const prime4: u64 = 0x85eb_ca77_c2b2_ae63
const prime5: u64 = 0x27d4_eb2f_1656_67c5

pub inline fn hash_of(connection: [u8]) -> u64 {
  claim result == xxh.xxh64(connection) and result == true_hash(connection)

  if connection.size == ipv4_size { return hash_ipv4(connection) }
  if connection.size == ipv6_size { return hash_ipv6(connection) }
  xxh.xxh64(connection)
}

// The same hash, for proofs that don't care how it's worked out.
pub spec fn true_hash(connection: [u8]) -> u64 {
  opaque

  xxh.xxh64_spec(connection, 0)
}

inline fn hash_ipv4(connection: [u8]) -> u64 {
  require connection.size == ipv4_size

  claim result == xxh.xxh64_spec(connection, 0)

  mixed = (prime5 +% ipv4_size) ^ absorb(0, connection.load_le64(0))
  finish(rotated(mixed, 27) *% prime1 +% prime4, connection[8..])
}

inline fn hash_ipv6(connection: [u8]) -> u64 {
  require connection.size == ipv6_size

  claim result == xxh.xxh64_spec(connection, 0)

  a = absorb(prime1 +% prime2, connection.load_le64(0))
  b = absorb(prime2, connection.load_le64(8))
  c = absorb(0, connection.load_le64(16))
  d = absorb(0 -% prime1, connection.load_le64(24))
  sum = rotated(a, 1) +% rotated(b, 7) +% rotated(c, 12) +% rotated(d, 18)
  mixed = merge(merge(merge(merge(sum, a), b), c), d) +% ipv6_size
  prove xxh.xxh64_spec(connection, 0) == xxh.xxh64_spec(connection[32..], seed_for(mixed))
  finish(mixed, connection[32..])
}

inline fn absorb(lane: u64, word: u64) -> u64 { rotated(lane +% word *% prime2, 31) *% prime1 }

inline fn merge(hash: u64, lane: u64) -> u64 { (hash ^ absorb(0, lane)) *% prime1 +% prime4 }

// Both sizes have five bytes left after their last whole word.
inline fn finish(start: u64, rest: [u8]) -> u64 {
  require rest.size == 5

  claim result == xxh.xxh64_spec(rest, seed_for(start))

  var hash = rotated(start ^ (u64(rest.load_le32(0)) *% prime1), 23) *% prime2 +% prime3
  hash = rotated(hash ^ (u64(rest[4]) *% prime5), 11) *% prime1
  hash = (hash ^ (hash >> 33)) *% prime2
  hash = (hash ^ (hash >> 29)) *% prime3
  hash ^ (hash >> 32)
}

// This compiles to one instruction, as `rotate_left` does. With that in its place, the prover can't
// match these hashes with XXH64's specification.
inline fn rotated(word: u64, bits: Int) -> u64 {
  require 0 < bits < 64

  (word <<% bits) | (word >> (64 - bits))
}

// The seed with which a message of five bytes begins in the state `start`.
spec fn seed_for(start: u64) -> u64 {
  opaque

  claim result +% prime5 +% 5 == start

  start -% prime5 -% 5
}
