# spread

A shopping feed looks broken when one seller fills the screen. This Stet package takes a ranked list and reorders it in place so that items from one seller stay apart. It disturbs the ranking only where the spacing requires it, and it handles millions of items.

To see it work, run `stet run demo/main.stet` in this folder.

## Spreading a feed
In your own project, run `stet add PATH/TO/THIS/FOLDER feeds/spread`. Then put this in src/main.stet, and run `stet run`.

```stet
import feeds/spread

data Listing { seller: Text, id: Int }

fn main() {
  var feed = [
    Listing { seller: "ann", id: 1 },
    Listing { seller: "ann", id: 2 },
    Listing { seller: "bo", id: 3 },
    Listing { seller: "cy", id: 4 },
  ]

  report = spread.by_seller(edit feed, 3, listing => listing.seller[..])
  match report.spacing {
    :met => Console.print("{feed.map(listing => listing.id)}")  // [1, 3, 4, 2]
    :short(shortfall) => Console.print("sellers are only {shortfall.achieved} apart")
  }
}
```

- **The feed** is ranked best first, and can have up to 2^32 - 1 items. They're never copied or dropped, so they may hold anything, even a `must finish` value. You can pass part of a list, and the report then counts from the start of that part.
- **The distance** is the least difference that you want between two of a seller's positions. Neighbors are at distance 1, so 3 leaves two other items in between. It has to be 1 or more.
- **The function**, `seller_of`, is called once for each item, in ranked order, before anything moves. A seller can be any map key, and the `[..]` borrows its text. Empty text is a seller like any other, and capitals matter.

A call outside these limits panics.

## Which call to choose
If some order meets the distance, both calls give the same one. Each position, from the top, gets the best item that still lets the whole feed meet it. So a crowded seller is promoted only at the last moment, and a feed that's already spaced is unchanged. Each seller's items always keep their order.

The calls differ when a seller has too many items for that.
- Choose `by_seller` when the whole feed matters alike. It narrows the distance everywhere.
- Choose `top_by_seller` when shoppers mostly see the top. It keeps the full distance there, and lets the bottom clump.

In the examples below, each letter is an item's seller.

### by_seller
The best item stays first, unless moving it is the only way to meet the wanted distance. A feed that can't meet that gets the widest distance that's possible with the best item first, which can be narrower than another order would have.

If that distance is 1, the crowded seller alternates with the other items, and its surplus goes to the bottom. It begins at the first position if the best item is its own, and otherwise at the second. The other items keep their ranked order, and aren't spread among themselves.

| Feed | Distance | Becomes | Why |
|-|-|-|-|
| `abcdefzzz` | 3 | `abzcdzefz` | The distance can be met with `a` first. |
| `abcdefzzz` | 4 | `zabczdefz` | It can be met, but only with `z` first. |
| `abcdefzzz` | 5 | `abzcdzefz` | It can't be met, so `a` stays first, and 3 is achieved. |
| `abzzzzz` | 3 | `azbzzzz` | Only 1 is achieved, so `z` alternates from the second position. |

### top_by_seller
This call also takes a *depth*, which is how many positions at the top matter most. It has to be 0 or more, and may exceed the feed's length. Here the distance is 3 and the depth is 6.

```stet
import feeds/spread

fn main() {
  var feed = copy "abcdzzzz".bytes
  report = spread.top_by_seller(edit feed, 3, 6, letter => letter)
  Console.print("{feed.utf8_lossy()} {report.spaced_top}")  // abzcdzzz 6
}
```

A feed's *spaced top* is its longest opening stretch that meets the distance. An item is *allowed* at a position if it's the best that its seller has left, and isn't too close to that seller's previous one. A feed that can't meet the distance is ordered like this:
1. The *goal* is the depth, or the length of the longest spaced top that any order has, if that's less.
2. Each position gets the best allowed item that still lets the spaced top reach the goal.
3. Past the goal, each position gets the best allowed item.
4. Once no item is allowed, the remaining sellers take turns. Each position goes to the one whose previous item is furthest up.

Two results may surprise you.
- The best item can lose first place even though the depth is missed. At distance 3 and depth 5, `abzzzzz` becomes `zabzzzz`, whose spaced top is 4.
- The bottom can get neighbors that it didn't have, even at depth 0. At distance 3, `azbzczdz` becomes `azbczdzz`, though `by_seller` leaves it unchanged. So the distance achieved may be narrower than the sellers' counts allow.

## The report
Positions count from 0.

| Field | What it says |
|-|-|
| `spacing` | It's `:met`, or `:short(shortfall)` if the whole feed misses the distance, even where the depth was reached. |
| `shortfall.wanted`, `.achieved` | These are the distance that you asked for, and the one that the feed now has. |
| `shortfall.crowded_position`, `.crowded_count` | These say where the most crowded seller's first item is now, and how many items it has. Of several such sellers, it's the one whose first item ranked best. |
| `movement.items_moved`, `.total_distance` | These say how many items changed position, and by how many positions in all. |
| `movement.furthest_up`, `.furthest_down` | These are the largest promotion and the largest demotion. |
| `spaced_top` | Only `top_by_seller` gives this. It's the length of the spaced top, which may be more or less than the depth, and is the feed's length if the spacing is met. |

Your own `export fn` can return either report to another language, such as Python, Rust, Go or C, which can read every field. test/hosts.sh has an example.

## Speed and memory
The work grows about linearly with the feed, and a call uses one core. A typical feed of 10 million listings takes about 0.1 s and 42 MB beyond the feed, at a distance of 8. The hardest feeds of that size have taken about 2 s. A feed of 1,000 takes about 12 microseconds.

- Distances of 2 to 16 are usually the fastest, and the number of sellers hardly matters there.
- Other distances need 4 to 6 bytes for each item, some tens of bytes for each seller, and up to 8 bytes for each position that the distance spans. So do feeds of about 2^31 items or more.
- At a small distance, a feed that needs many promotions, or that falls short in `top_by_seller`, has taken 12 to 18 bytes for each item. With 7 million sellers it took 30.
- A number is a faster seller than text, and borrowed text is faster than a copy. Long names that start alike can be several times slower at a distance of 16 than at 17, so use a number for those.

## What's proved
These rules are proved for every feed, distance and depth within the limits above.

For both calls:
- No item is lost or repeated, and each seller's items keep their order. The compiler also checks that none is copied or dropped, whatever its type.
- If the report says `:met`, the feed has the spacing. Otherwise no order at all has it.
- When it's met, each position, from the top, gets the best item that still lets the whole feed meet it.
- A feed that already meets the spacing is unchanged, and its report says so.
- Each field of the report is what's described above.
- A call finishes, and doesn't panic.

When `by_seller` falls short:
- The best item is still first.
- The feed has the distance `achieved`, and no order that opens with the best item has a wider one.
- Each position gets the best item that still lets the whole feed have that distance. If that's 1, the order is the alternating one instead.

When `top_by_seller` falls short, its spaced top reaches the goal, and the order follows the four steps above.

**Where the proofs stop.** They're made for the item types in this project's own programs, where `seller_of` reads a field that's an Int, a u64 or text. One of those types holds a `must finish` value. Your types run the same code, but adding the package doesn't prove it again for them. Nothing is proved about a `seller_of` that changes something or panics, or about running out of memory.

**Your own proofs.** You needn't prove anything to use the package. `stet add` counts some panics, unproved guards and loops in it. The proof that a call finishes without a panic rules those out, though the checks stay in the build.
- To rule out panics for your own types, write `claim never panics` and `claim terminates` on your function that makes the call. Proving those takes a few minutes.
- A published release doesn't carry its proofs, so you have to prove any of its claims that your own proofs rely on.
- A release refuses a call under `must not panic`, but allows one under `must only panic explicitly`.

## What's only tested
- `seller_of` is called once for each item, in ranked order.
- Sellers of other types, such as variants and tuples, get the same order and report. So do items with or without a `must finish` value.
- A distance below 1 or a negative depth stops the program with a panic.
- Either call takes at most ten times as long as a sort, on 50 feeds of 3 million items.
- A program can be released with other types, such as items that hold a file, without proving anything.
- A library that returns the reports builds for Python, Rust, Go and C, and Python reads the same in every field as Stet does.

The tests also compare both calls with a brute-force search on every feed of up to 7 items, and check feeds of up to 10 million. The times and memory above are only measured by hand.

## Changing the package
Start with [src/README.md](src/README.md), which explains the code, the proofs and the tests. [NOTES.md](NOTES.md) has the rules that a change must keep.
