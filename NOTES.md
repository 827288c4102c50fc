# Notes

## Open questions
- **What order does a feed get when the spacing can't be met?** SPEC.md only says to report the shortfall. We use the widest distance that the counts allow, throughout the feed. So one crowded seller at the bottom narrows the spacing for everyone: at a distance of 8, `aabbccddeeffzzzzzzzzzz` starts `abazbz`. The alternative is to keep the full distance at the top and let the bottom clump.
- **And when one seller has so many items that some must be neighbors?** The widest distance is then 1, which would leave the feed as it is. We alternate that seller with the rest from the top, and put its surplus at the bottom. That gives the fewest neighbors, and puts them as low as they can go. But it can move items without removing a pair of neighbors, as when `aaba` becomes `abaa`. The alternative is to leave such a feed alone.
- **Does every seller need a queue?** SPEC.md says that per-seller queues are threaded through one index array. At a distance of up to 16 we queue runs of items, and only while their seller is resting, since any other seller's next item is found in the ranking. Promotions are then worked out by going back to the first round that a seller missed. The order is the same.
- **May `seller_of` be called twice for an item?** We keep to once, so a call has to remember each run's seller in case a promotion reaches back to it. That's nine tenths of its memory on a typical large feed.
- **Should a program under `must not panic` be able to use the package?** Its release is refused today, because of the package's run-time checks, though they're proved never to fail. The alternative is to remove every one of them, and then those importers would have to prove the package's claims.

## Rules that always hold
1. Every item appears exactly once.
2. Each seller's items keep their ranked order.
3. The spacing is met whenever some order meets it. Otherwise the report says how far short it fell.
4. A feed that already meets the spacing is unchanged.
5. No item is passed over unless the spacing requires it, apart from the alternating order above.
6. The report says how far the items really moved.
7. A call with a valid distance and size finishes, and doesn't panic.
8. The work grows about linearly with the feed, however many sellers are promoted.

## Other rules
- Distance is the difference between two positions, so neighbors are at distance 1.
- `seller_of` is called once for each item, in ranked order, before anything moves.
- An item may hold anything, such as an open file. A parallel loop over the items would stop such callers from compiling.
- A program that adds the package doesn't have to prove its claims. A `must` line here, or a `proved require` on a `pub` function, would make it.
