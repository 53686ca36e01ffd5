# Notes

## Open questions
- **Who knows which connections are open?** The spec asks for a *small* side table, so the package
  doesn't record every connection. The caller lists its open connections when membership changes,
  and only those that the new table would send elsewhere are pinned. A connection that the caller
  leaves out counts as ended.
- **When is a machine "available"?** Here, whenever its name is in the latest list of machines, at
  any weight. The package does no health checks.
- **Does a connection have to stay with its machine when the balancer restarts?** Here it doesn't,
  since pins can't be saved or shared. REVIEWS.md has this and the other choices for the owner.

## Rules that always hold
1. Each machine's slot count is within one of its exact weighted share.
2. The order in which I list the machines never changes the table.
3. An open connection stays with its machine for as long as that machine is available.
4. Nothing is sent to a machine that I've unplugged, and nothing is turned away while some machine
   has a weight.
5. The report of a change has every slot that changed hands, and no other.
6. The side table holds only open connections that would otherwise go to the wrong machine.
7. Once `pinned_to` is 0 for a machine whose weight is 0, I can unplug it and strand nothing.
8. Balancers of different releases that are given the same machines and size choose alike.
9. Every call finishes, and panics only for one of the mistakes that README.md lists.

## Other rules that a user would notice
- Names are compared byte for byte, so "Pi" and "pi" are two machines. Any text is a name.
- Slots left over from rounding shares down go to the largest fractions, and in a tie to the name
  that sorts first.
- A machine whose exact share is less than one slot may get none.
- A connection that's listed twice in an update is pinned once, but is reported twice if it's
  stranded.
- A pin lasts until `close`, or an update that doesn't need it. Until then, a new connection with
  the same bytes goes to the pinned machine, even one that's draining.
