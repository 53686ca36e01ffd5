test "the hash is XXH64 at every size" (bytes: [u8; 40]) {
  for size in 0..=40 { expect hash_of(bytes[..size]) == xxh.xxh64(bytes[..size]) }
}
