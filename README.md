# spread

A Stet package that reorders a ranked feed in place so that items from one seller stay apart.

Add it with `stet add PATH/TO/THIS/FOLDER feeds/spread`, and then:

```stet
import feeds/spread

data Listing { seller: Text, id: Int }

fn main() {
  var feed = [
    Listing { seller: "ann", id: 1 },
    Listing { seller: "ann", id: 2 },
    Listing { seller: "bo", id: 3 },
    Listing { seller: "cy", id: 4 },
  ]

  report = spread.by_seller(edit feed, 3, listing => listing.seller[..])
  match report.spacing {
    :met => Console.print("{feed.map(listing => listing.id)}")  // [1, 3, 4, 2]
    :short(shortfall) => Console.print("sellers are only {shortfall.achieved} apart")
  }
}
```

Neighbors are at distance 1, so a distance of 3 leaves two other items in between. Items are swapped, and never copied or dropped, so they may hold anything, even a `must finish` value. A seller can be any map key, and the `[..]` borrows its text. A feed can have up to 2^32 - 1 items. demo/main.stet is a longer example.

## The order and the report
Each position, from the top, gets the best-ranked item that still lets the whole feed meet the spacing. So a crowded seller is promoted only at the last moment, and a feed that's already spaced is unchanged. Each seller's items always keep their order.

**The first position** goes to the best-ranked item, unless moving it is the only way to meet the wanted distance.

If no order meets that distance, the best item always stays first, and the feed gets the widest distance that's possible with it there. That can be narrower than another order would have. If it's 1, the crowded seller alternates with the rest, which keep their ranked order, and its surplus goes to the bottom. It begins at the first position if the best item is its own, and otherwise at the second.

Here each letter is an item's seller:

| Feed | Distance | Becomes | Why |
|-|-|-|-|
| `abcdefzzz` | 3 | `abzcdzefz` | The distance can be met with `a` first |
| `abcdefzzz` | 4 | `zabczdefz` | It can be met, but only with `z` first |
| `abcdefzzz` | 5 | `abzcdzefz` | It can't be met, so `a` stays first, and 3 is achieved |
| `abzzzzz` | 3 | `azbzzzz` | Only 1 is achieved, so `z` alternates from the second position |

| In the report | What it says |
|-|-|
| `spacing` | `:met`, or `:short(shortfall)` |
| `shortfall.wanted`, `.achieved` | The distance that was asked for, and the one that the feed now has |
| `shortfall.crowded_position`, `.crowded_count` | Where the most crowded seller's first item is now, and how many items it has. Of several, it's the one whose first item ranked best |
| `movement.items_moved`, `.total_distance` | How many items changed position, and by how many positions in all |
| `movement.furthest_up`, `.furthest_down` | The largest promotion and the largest demotion |

Your own `export fn` can return either call's report to a host in another language, such as Python, Rust, Go or C, which can read every field. test/hosts.sh has an example.

## Keeping the top spaced
With `by_seller`, one bulk seller at the bottom can narrow the spacing everywhere. Choose `top_by_seller` when shoppers mostly see the top of the feed, and it's fine for the bottom to clump. Keep `by_seller` when the whole feed matters alike.

It also takes a *depth*, which is how many positions at the top matter most. That's 0 or more, and may exceed the feed's length. Here each letter is an item's seller, the distance is 3 and the depth is 6:

```stet
var feed = copy "abcdzzzz".bytes
report = spread.top_by_seller(edit feed, 3, 6, letter => letter)
Console.print("{feed.utf8_lossy()} {report.spaced_top}")  // abzcdzzz 6
```

A feed's *spaced top* is its longest opening stretch that meets the distance. An item is *allowed* at a position if it's the best that its seller has left, and isn't too close to that seller's previous one.

1. If the whole feed can meet the distance, it gets `by_seller`'s order, whatever the depth.
2. Otherwise the *goal* is the depth, or the length of the longest spaced top that any order has, if that's less.
3. Each position gets the best allowed item that still lets the spaced top reach the goal.
4. Past the goal, each position gets the best allowed item.
5. Once no item is allowed, the remaining sellers take turns. Each position goes to the one whose previous item is furthest up.

The report has all the fields above, and `spaced_top`, the length of the spaced top that the feed now has. That's the feed's length if the spacing is met, and it may be more or less than the depth. A shortfall is reported whenever the whole feed misses the distance, even if the depth was reached. Here `achieved` may be narrower than the counts allow, and a seller may be promoted to the first position even though the feed falls short, or misses the depth.

**It can leave neighbors at the bottom of a feed that had none,** even at depth 0. At distance 3, `azbzczdz` becomes `azbczdzz`. Its spaced top grows from 3 to 6, but its least distance falls from 2 to 1. `by_seller` leaves that feed unchanged.

## Speed
The work grows about linearly with the feed, and a call uses one core. In these loads a listing has 24 bytes, the distance is 8, one seller has a tenth of the items, and items often come in runs of up to five from one seller.

| Load | Time | Memory, beyond the feeds |
|-|-|-|
| `large`: 10 million listings from a million sellers | 0.09 s | 42 MB |
| `small`: 10,000 feeds of 1,000 listings | 0.12 s | Under 20 KB for a call |
| `tiny`: a million feeds of 10 listings | 0.5 s | A few KB for a call |

To repeat them, run `stet build bench/main.stet -o tmp/bench && tmp/bench large 30`. These other feeds have 10 million items of 16 bytes, and `stet build test/scale.stet -o tmp/scale && tmp/scale 10000000` times them.

| Feed | Time |
|-|-|
| Already spaced, or 1,000 sellers or more at random | 0.05 to 0.12 s |
| 10 sellers, or a crowded seller at either end | 0.15 to 0.3 s |
| Sorted by seller, or mostly from one seller | 0.3 to 0.4 s |
| A million sellers, kept 357,142 apart | 1.3 s |
| 15 sellers that fill nine tenths of the feed, and are all promoted | 1.4 s |

`top_by_seller` does the same work as `by_seller` on a feed that can meet the distance. These are its times on 10 million items that can't, and the depth hardly changes them. test/bulk_seller.stet times the first, and test/scale.stet the others.

| Feed | Time |
|-|-|
| 7 million sellers with an item each, and then one with 3 million, at a distance of 8 | 0.9 s, with about 300 MB beyond the feed |
| One crowded seller among 1,000 to 100,000 | 0.3 to 0.6 s |
| A million sellers, at a distance of a million | 2 s |

**At a distance of 2 to 16,** only the sellers that are resting have queues, so no seller is hashed and the number of sellers hardly matters. A call keeps a seller and a byte for each run. It also needs 4 bytes for each position that the furthest move spans, about 5 for each item below the first promotion, and 8 for each run that's queued. With fewer sellers than the distance, most runs can be queued at once. Sellers are compared often, so a number is faster than text, and borrowed text is faster than a copy. The tops of src/lanes.stet and src/promotion.stet explain the method.

**Long seller names that start alike** can be several times slower at a distance of 16 than at 17. With names of 90 bytes, 4 million items from 7 sellers took 2.2 s against 0.5 s. If your names are like that, use a number as the seller.

**At any other distance,** or with about 2^31 items or more, every seller is counted in a Map and has a queue. That needs 4 to 6 bytes for each item, and some tens of bytes for each seller. A huge distance adds up to about 8 bytes for each position that it spans in the feed. The top of src/schedule.stet explains it. A feed at a small distance is finished this way too, if its promotions would take more than one pass over it, or if `top_by_seller` finds that it can't meet the distance. Such feeds have taken 12 to 18 bytes for each item, with Ints as sellers.

## What's proved
These rules are proved for every feed of up to 2^32 - 1 items, at every distance of 1 or more and every depth of 0 or more. A call outside those limits panics.

For both calls:
- No item is lost or repeated, and each seller's items keep their order. The compiler also checks that none is copied or dropped, whatever its type.
- If the report says `:met`, the feed has the spacing. Otherwise no order at all has it. So the spacing is met whenever it can be.
- When it's met, each position, from the top, gets the best item that still lets the whole feed meet it. So the best item loses first place only if the spacing needs that.
- A feed that already meets the spacing is unchanged, and its report says so.
- Each field of the report is what's described above, including the exact length of the spaced top.
- A call finishes, and doesn't panic.

When `by_seller` falls short:
- The best item is still first.
- The feed has the distance `achieved`, and no order that opens with the best item has a wider one.
- Each position gets the best item that still lets the whole feed have that distance. If that's 1, the order is the alternating one instead.

When `top_by_seller` falls short:
- The spaced top reaches the goal: the depth, or else as far as any order is spaced.
- Each position of the spaced top gets the best allowed item that still lets it reach the goal. The best item may lose first place.
- The spaced top ends only where no item is allowed, and from there the sellers take turns as described above.

**Where the proofs stop.** They're made for the item types in this project's own programs, where `seller_of` reads a field that's an Int, a u64 or text. One of those types holds a `must finish` value. Your types run the same code, but adding the package doesn't prove it again for them. Nothing is proved about a `seller_of` that changes something or panics, or about running out of memory.

**Panics, and your own proofs.** `stet add` says that the package has 8 calls of `panic`, 167 unproved guards and 7 loops that may not end. That count ignores the proof that a call finishes without a panic, which rules them all out. The checks stay in the build all the same.
- You needn't prove anything to use the package.
- A published release doesn't carry its proofs for importers, so you have to prove any claims that your own proofs rely on.
- To rule out panics for your own types, write `claim never panics` and `claim terminates` on your function that makes the call. Proving those takes a few minutes.
- A release refuses a call under `must not panic`, but allows one under `must only panic explicitly`.

**Reading the proofs.** The claims are in spread.stet, and src/rules.stet defines their words. proved.stet shows that every call within the limits is accepted. The code has two paths: a *narrow* one for distances of 2 to 16, and a *wide* one for the rest. Both prove `Outcome.is_right`, in src/outcome.stet. Start the wide one at src/proofs/schedule.stet and src/proofs/placing.stet. src/supply.stet shows how long a spaced top can be. The narrow one is tied to the model in src/board.stet, and src/lateness.stet, src/settling.stet and src/fairness.stet explain its promotions. `stet doc FILE --code` prints a file without its proofs.

## What's only tested
- That `seller_of` is called once for each item, in ranked order.
- That sellers of other types, such as variants and tuples, get the same order and report, and that items with a `must finish` value get the same as plain ones.
- That either call takes at most ten times as long as a sort, on 50 feeds of 3 million items (test/speed.stet).
- That a program can be released with other types, such as items that hold a file, without proving anything (test/importer.sh).
- That a library that returns the reports builds for Python, Rust, Go and C, and that Python reads the same in every field as Stet does (test/hosts.sh).

The tests also check the order without using the claims' words. Each call is compared with a brute-force search on every feed of up to 7 items, and with a plain version on longer random feeds. The two paths are compared on feeds of up to 10,000. On feeds of 3 million, test/scale.stet checks every pick of `by_seller`, and the whole report of both calls. On 10 million, test/best_first.stet checks every position of two feeds that fall short.

The times and memory above are only measured by hand.
