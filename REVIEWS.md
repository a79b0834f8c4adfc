# Reviews

## 2027-01-08, at c1358f2

Two bugs, and neither loses data. I tried:

- Drops that cross tags, searches, renames, combinations, splits and decisions, and reused names.
- Odd text (emoji, accents, `#`, CRLF, keywords as names), bad ids, and scripts that are cut short.
- 10,000 random scripts on a faulty network. None panicked, and the offices always agreed after a sync.
- Large runs: 400 nodes, 100,000 labels, 50,000 renames, a combination of 20,000 labels, and a backlog of 100,000 files with 200 options each. The slowest took 14 seconds.

### Bug 1: an offered choice takes a match out of a saved search

    nodes paris tokyo
    paris: create Home
    paris: tag cook/pan.jpg Home
    paris: split Home into Kitchen Garden
    paris: save indoors as Kitchen without Garden
    paris: save outdoors as Garden
    paris: decide cook/ Home as Kitchen
    paris: split Kitchen into Pots Cups
    sync
    offline tokyo
    paris: tag cook/pan.jpg Home
    paris: show
    tokyo: choose cook/pan.jpg Home as Pots
    online tokyo
    sync
    paris: show

In the first `show`, the file is a match for `indoors`, is left out of `outdoors`, and is in review with `choose Cups or Pots`. The only change that paris then hears of is the choice of Pots.

**Right answer:** the two `show`s agree on both searches. Rule 5 in NOTES.md says that a search "never calls a file a match, or leaves it out, if a pending choice could change that". Pots was on the review list, so this isn't the exception that NOTES.md allows for a label that the list doesn't offer.

**What it did:** `indoors` falls to `0 files`, both searches list `cook/pan.jpg (depends on review)`, and the review list asks `choose Cups or Garden or Pots`. Both people had ruled Garden out.

The second answer does follow another line of NOTES.md, that one tag's choice keeps decisions from the file's other tags with that label. So that line and rule 5 have to be reconciled.

### Bug 2 (minor): two dropped labels with one name are printed without ids

    nodes paris tokyo
    paris: create Sale
    tokyo: create Sale
    paris: create Home
    sync
    offline tokyo
    paris: drop @paris.1
    paris: drop @tokyo.1
    tokyo: combine @paris.1 @tokyo.1 Home into All
    online tokyo
    sync
    tokyo: search Home

**Right answer:** `(now also takes in Sale (@paris.1) or Sale (@tokyo.1))`. NOTES.md says that a search names such a label "with its id if another label has had that name".

**What it did:** `(now also takes in Sale or Sale)`.

### For the owner to decide

Each of these follows the written rules, but could hurt a user. I ran them all.

1. **A repeated `drop` can drop another label.** Rename Spark to Bolt, create a new Spark, and drop it. If a second office that has heard of this also runs `drop Spark`, it drops Bolt, provided that Bolt isn't in use yet. Nothing is printed, and no command brings Bolt back. Should `drop` accept old names?
2. **A drop that waited can send a tag to another label.** As above, but the drop crosses a tag, so the new Spark stays. Any time later, `untag old.png Spark` makes it vanish, and `tag new.png Spark` silently files new.png under Bolt. This bears on the first open question in NOTES.md.
3. **A search can print an id that no command accepts.** If a drop crosses a combination and the name is reused, it says `(now also takes in Sale (@paris.1))`, and `search @paris.1` is refused. This bears on the second open question.
4. **An old name can mean the older of two labels.** Tokyo creates Home. Paris combines Home and Deco into Home, and then divides that. A new `tag FILE Home` is made with tokyo's Home, since `tokyo` sorts after `paris`. So a decision for the Home that was divided misses it, and it stays in review.
5. **A search can widen with no notice.** One office divides B into P and Q and saves `A or P`, while another combines A and B into X. A file of B's that's chosen as X now matches, with no `now also` line, because the search names one of B's parts.
6. **Rival searches with one name lose one of them,** and its author isn't told.
7. **A mistaken choice can't be chosen again.** The second `choose` is refused, so the file has to be untagged and tagged afresh.
8. **Turkish capitals don't match.** After `create Işık`, `tag a.jpg IŞIK` is refused, as Unicode's default rules have it.
9. **The worst faults are slow with many nodes.** With every option at its limit, one `sync` took 10 seconds for 10 nodes and 67 for 21. README.md gives the time for three only.
