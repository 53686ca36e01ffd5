# Reviews

## 2027-01-08: an independent review
It found no wrong answer, panic or hang.

### What was tried
- A caller that added the package, against a separate model with its own XXH64: 1,207 series of six
  updates, with 0 to 70,000 machines, tied and extreme weights, odd names, and connections of 0 to
  300 bytes that were repeated, closed twice or left out. Every slot, route, report and count agreed.
- The largest table, of 2^31 - 1 slots, which took 6 minutes and 10 GB. Two million machines took 1 s.
  `max_machines` itself is too many to try.
- A million pins whose hashes were made to collide, which took under twice the usual time.
- A million consecutive addresses and ports, which ten machines shared to within 0.7%.
- The README's example, its benchmarks and its three panics, which are as it says.
- Six planted slips. Two passed `stet prove` and `stet test`: a lower `max_machines`, and the wrong
  name in `DuplicateName`. A claim and a test now catch those.

### For the owner to decide
None of these was changed by the review. The owner has since settled the first two: a
`LearningBalancer` needs no list, and connections needn't survive a restart.

1. **Should the package track connections itself?** Drain a machine, and leave one of its
   connections out of `open`. The connection moves, `stranded` is empty, and `pinned_to` says that
   the machine is safe to unplug. The same goes for one that opens after the caller has made its list.
   Recording each connection in `route` would prevent that, but the side table wouldn't be small.
2. **Should pins survive a restart?** A new `Balancer` with the same machines sends each pinned
   connection to another machine, and so does a second one beside the first. A caller can't list
   the pins or load them, which two more calls would allow.
3. **Should a program that says `must not panic` be able to use this?** Today its release is
   rejected with "`new` may panic", though the package is proved not to. Some ten functions have
   a `proved require` that reaches ordinary code, such as `is_prime`, `group_of` or `owner`, and Stet
   doesn't let an importer assume that such code returns. Trusting the package doesn't help. A spec
   function in place of `is_prime` is enough to build a `SlotTable`. A `Balancer` looks to need about
   ten more helpers written twice, as code and as spec, and its proofs mended.
4. **Is it all right that some names move many slots?** Add "zero" to "pi0" and "web02", all of one
   weight, and 36,551 slots move where 21,845 would do. With "web01", 21,855 move. The two names have
   the same stride, as one pair in 65,536 does. A `Balancer` only pins more connections, but with a
   bare `SlotTable` more of them break. A cure would change every table, against rule 8 in NOTES.md.
5. **Should the hash take a secret seed?** With ten machines, a client can work out which tenth of
   its ports go to one of them, and overload it. Balancers would have to share the seed.
6. **Should each machine with a weight get a slot?** With weights of 1 and 200,000, the first gets
   none, and no warning. That's within one of its share, as the spec asks.
