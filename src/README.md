# How the package works

Start at `spread_items` in spread.stet, which sends a feed down one of two paths. Both return an `Outcome`, and spread.stet turns that into the caller's report. An item is known by its *rank*, which is its position before anything moves.

Nothing in a folder called proofs/ runs. `stet doc FILE --code` prints any other file without its proofs.

## What runs
**wide/** takes any distance, and is the easier path to read first. It counts every seller in a Map, and gives each one a queue.

| File | Its job |
|-|-|
| wide.stet | The way in, with a function for each kind of order |
| schedule.stet | Fills the feed from the top with the best item allowed. Its opening comment explains the method |
| supply.stet | Works out how long a spaced top can be |
| rank_set.stet | Finds the best item on offer |

**narrow/** is the fast path, for distances of 2 to 16 and feeds of up to about 2^31 items. Only the few sellers that are resting have queues, so no seller is hashed. It hands a feed to the wide path if the promotions would take more than one pass over it, or if only its top is to be spaced.

| File | Its job |
|-|-|
| narrow.stet | The way in, which plans an order and then moves the items |
| runs.stet | Reads the feed as *runs* of neighboring items from one seller |
| lanes.stet | Gives each run a *lane*, which is every nth position. Its opening comment explains the method |
| waiting.stet | Queues the runs whose sellers are resting |
| promotion.stet | Promotes the sellers that the lanes would carry past the bottom |
| sweep.stet | Moves the items in one sweep down the feed |

The paths choose their orders separately, so that each checks the other in narrow/narrow.tests. They share **the files in this folder.**

| File | Its job |
|-|-|
| queues.stet | Threads the sellers' queues through one array |
| crowding.stet | Works out what distance the sellers' counts allow |
| fallback.stet | Decides what a feed gets if it falls short |
| majority.stet | Builds the alternating order |
| outcome.stet | Carries out a list of positions, and says what both paths promise |
| reorder.stet, tally.stet | Move the items in place, and add up how far they go |

## The proofs
The public claims are in spread.stet, and proofs/rules.stet defines their words. proved.stet, beside spread.stet, shows that every call within the limits is accepted. Both paths prove `Outcome.is_right`, and proofs/spread.stet restates that for the caller's own sellers.
- For the wide path, start at wide/proofs/schedule.stet and wide/proofs/placing.stet.
- The narrow path is tied to the model in narrow/proofs/board.stet. Beside that, lateness.stet, settling.stet and fairness.stet explain its promotions.

## Changes that would break a caller
- A `must` line, or a `proved require` on a `pub` function, would make every program that adds the package prove its claims. Use `internal`, or a claim on a type, as `QueuedFeed` does.
- A parallel loop over the items would refuse those that hold an open file or a `must finish` value.
- The report's types have to stay in spread.stet. The comment there says why.

## The tests
Run `stet prove --thorough`, and then `stet test --thorough --scripts`.

spread.tests checks the two calls without using the claims' words. It compares them with the models in models/, which share nothing with the package: a brute-force search for small feeds, and a *plain* model for longer ones. The scripts are in the project's test/ folder.

| Script | What it checks |
|-|-|
| scale.stet | Every pick of `by_seller`, and the whole report of both calls, on feeds of 3 million |
| bulk_seller.stet | Every position of feeds of 10 million that fall short |
| speed.stet | Each call's time against a sort's |
| importer.sh, refusals.sh, hosts.sh | A program that adds the package: its release, its panics, and its reports in other languages |

## Times and memory
Run these commands from the project's top. `stet build bench/main.stet -o tmp/bench && tmp/bench large 30` times one of three loads. A listing has 24 bytes, the distance is 8, one seller has a tenth of the items, and items often come in runs of up to five.

| Load | Time | Memory, beyond the feeds |
|-|-|-|
| `large`: 10 million listings from a million sellers | 0.09 s | 42 MB |
| `small`: 10,000 feeds of 1,000 listings | 0.12 s | Under 20 KB for a call |
| `tiny`: a million feeds of 10 listings | 0.5 s | A few KB for a call |

`stet build test/scale.stet -o tmp/scale && tmp/scale 10000000` times `by_seller` on 10 million items of 16 bytes.

| Feed | Time |
|-|-|
| Already spaced, or 1,000 sellers or more at random | 0.05 to 0.12 s |
| 10 sellers, or a crowded seller at either end | 0.15 to 0.3 s |
| Sorted by seller, or mostly from one seller | 0.3 to 0.4 s |
| A million sellers, kept 357,142 apart | 1.3 s |
| 15 sellers that fill nine tenths of the feed, and are all promoted | 1.4 s |

`top_by_seller` does the same work on a feed that can meet the distance. These are its times on 10 million items that can't, and the depth hardly changes them. test/bulk_seller.stet times the first, and test/scale.stet the others.

| Feed | Time |
|-|-|
| 7 million sellers with an item each, and then one with 3 million, at a distance of 8 | 0.9 s, with about 300 MB beyond the feed |
| One crowded seller among 1,000 to 100,000 | 0.3 to 0.6 s |
| A million sellers, at a distance of a million | 2 s |

The narrow path keeps a seller and a byte for each run. It also needs 4 bytes for each position that the furthest move spans, about 5 for each item below the first promotion, and 8 for each run that's queued. With fewer sellers than the distance, most runs can be queued at once. It compares sellers often, so with names of 90 bytes that start alike, 4 million items from 7 sellers took 2.2 s at a distance of 16, and 0.5 s at 17.
