# Reviews

## 2027-01-08, at c1358f2

Two bugs, and neither loses data. I tried:

- Drops that cross tags, searches, renames, combinations, splits and decisions, and reused names.
- Odd text (emoji, accents, `#`, CRLF, keywords as names), bad ids, and scripts that are cut short.
- 10,000 random scripts on a faulty network. None panicked, and the offices always agreed after a sync.
- Large runs: 400 nodes, 100,000 labels, 50,000 renames, a combination of 20,000 labels, and a backlog of 100,000 files with 200 options each. The slowest took 14 seconds.

### Bug 1: an offered choice takes a match out of a saved search

    nodes paris tokyo
    paris: create Home
    paris: tag cook/pan.jpg Home
    paris: split Home into Kitchen Garden
    paris: save indoors as Kitchen without Garden
    paris: save outdoors as Garden
    paris: decide cook/ Home as Kitchen
    paris: split Kitchen into Pots Cups
    sync
    offline tokyo
    paris: tag cook/pan.jpg Home
    paris: show
    tokyo: choose cook/pan.jpg Home as Pots
    online tokyo
    sync
    paris: show

In the first `show`, the file is a match for `indoors`, is left out of `outdoors`, and is in review with `choose Cups or Pots`. The only change that paris then hears of is the choice of Pots.

**Right answer:** the two `show`s agree on both searches. Rule 5 in NOTES.md says that a search "never calls a file a match, or leaves it out, if a pending choice could change that". Pots was on the review list, so this isn't the exception that NOTES.md allows for a label that the list doesn't offer.

**What it did:** `indoors` falls to `0 files`, both searches list `cook/pan.jpg (depends on review)`, and the review list asks `choose Cups or Garden or Pots`. Both people had ruled Garden out.

The second answer does follow another line of NOTES.md, that one tag's choice keeps decisions from the file's other tags with that label. So that line and rule 5 have to be reconciled.

### Bug 2 (minor): two dropped labels with one name are printed without ids

    nodes paris tokyo
    paris: create Sale
    tokyo: create Sale
    paris: create Home
    sync
    offline tokyo
    paris: drop @paris.1
    paris: drop @tokyo.1
    tokyo: combine @paris.1 @tokyo.1 Home into All
    online tokyo
    sync
    tokyo: search Home

**Right answer:** `(now also takes in Sale (@paris.1) or Sale (@tokyo.1))`. NOTES.md says that a search names such a label "with its id if another label has had that name".

**What it did:** `(now also takes in Sale or Sale)`.

### For the owner to decide

Each of these follows the written rules, but could hurt a user. I ran them all.

1. **A repeated `drop` can drop another label.** Rename Spark to Bolt, create a new Spark, and drop it. If a second office that has heard of this also runs `drop Spark`, it drops Bolt, provided that Bolt isn't in use yet. Nothing is printed, and no command brings Bolt back. Should `drop` accept old names?
2. **A drop that waited can send a tag to another label.** As above, but the drop crosses a tag, so the new Spark stays. Any time later, `untag old.png Spark` makes it vanish, and `tag new.png Spark` silently files new.png under Bolt. This bears on the first open question in NOTES.md.
3. **A search can print an id that no command accepts.** If a drop crosses a combination and the name is reused, it says `(now also takes in Sale (@paris.1))`, and `search @paris.1` is refused. This bears on the second open question.
4. **An old name can mean the older of two labels.** Tokyo creates Home. Paris combines Home and Deco into Home, and then divides that. A new `tag FILE Home` is made with tokyo's Home, since `tokyo` sorts after `paris`. So a decision for the Home that was divided misses it, and it stays in review.
5. **A search can widen with no notice.** One office divides B into P and Q and saves `A or P`, while another combines A and B into X. A file of B's that's chosen as X now matches, with no `now also` line, because the search names one of B's parts.
6. **Rival searches with one name lose one of them,** and its author isn't told.
7. **A mistaken choice can't be chosen again.** The second `choose` is refused, so the file has to be untagged and tagged afresh.
8. **Turkish capitals don't match.** After `create Işık`, `tag a.jpg IŞIK` is refused, as Unicode's default rules have it.
9. **The worst faults are slow with many nodes.** With every option at its limit, one `sync` took 10 seconds for 10 nodes and 67 for 21. README.md gives the time for three only.

## 2027-01-08, second review, at 224b812

One new bug, which is a slow run. I found no new answer that breaks a written rule. The code hasn't changed since the review above, so its two bugs stand. I tried:

- Acting on what the reports print. From 2,000 random libraries, I copied about 24,000 names, ids and search headings back into `choose`, `decide`, `withdraw`, `untag`, `drop` and `search`. The only surprises were item 3 below, and the second `untag` that README.md describes.
- The same 2,000 scripts with another seed and heavier faults, and after a restart. The reports never changed.
- Crashes between seeing a change and acting on it, and a chosen or decided label that's divided again.
- A byte order mark, invisible and full-width characters, backslashes and apostrophes, bad options, a script through a link or a pipe, and the program piped into itself.
- Saved searches after a reorganization, a name that's reused 1,000 times, and many nodes with many crashes or a long `wait`.

### Bug 3: one split makes unrelated saved searches take minutes

    awk 'BEGIN {
      print "nodes hq\nhq: create Home"
      for (i = 0; i < 100000; i++) print "hq: tag f" i " Home"
      for (i = 0; i < 2000; i++) print "hq: create L" i "\nhq: save s" i " as L" i
      for (i = 0; i < 20; i++) parts = parts " P" i
      print "hq: split Home into" parts "\nhq: searches"
    }' | tmp/main

**Right answer:** 2,000 empty results, in seconds. README.md says that "2,000 saved searches over 100,000 files take about 10 seconds", and that's the speed that NOTES.md calls enough. Files in review are normal during a rebranding, one split isn't a long history, and no search here names Home or a part of it.

**What it did:** it printed the right results after 124 seconds. The same output takes 8 seconds without the split, and 13 with a split into two.

### For the owner to decide

Each of these follows the written rules, but could hurt a user. I ran them all.

1. **A crash can silently send a tag to the wrong label.** With `--seed 4` and the default faults, tokyo's search below shows the new Spark. A random crash then makes tokyo forget that label, and new.png is filed under Bolt for good. Ten of the first 100 seeds do this. Should a node put news on disk before it shows it?

       nodes paris tokyo
       paris: create Spark
       sync
       paris: rename Spark to Bolt
       paris: create Spark
       wait 5
       tokyo: search Spark
       wait 1
       tokyo: tag new.png Spark
       sync
       tokyo: vocabulary

2. **A crash can make a saved search lose to the one that it replaced.** Paris tags a file and runs `save s as A`. Tokyo prints that search, crashes before the next round, restarts and runs `save s as B`. After a sync, `s` is A again. README.md says that a search "wins over all those that its author had seen", which holds only for what the node still remembers.
3. **`decide` can't clear some lines of the backlog.** Choose cook/pan.jpg's Home as Kitchen, and divide Kitchen into Pots and Cups. The backlog lists cook/ under `tagged Home, choose Cups or Pots`. Both `decide cook/ Home as Pots` and `decide cook/ Kitchen as Pots` are accepted in silence, and settle nothing. Every file that was once chosen by hand has to be chosen by hand again.
4. **An office that agrees can put a settled folder back in review.** Paris and an offline tokyo both decide cook/ Home as Kitchen. Paris divides Kitchen into Pots and Cups, and decides for Pots. When tokyo comes back, the folder's files leave Pots and ask `Cups or Pots` again. The same happens with `choose`.
5. **Two people who correct one mistake can leave the file with no tag.** cook/ is decided as Kitchen. Tokyo chooses Garden for one of its files, while paris untags that file's Kitchen. The file ends up under no label and off the review list, though nobody objected to Garden, and tokyo isn't told.
6. **Shell quoting silently changes ordinary names.** `split Clothes into Men's Women's Kids` makes two labels, `Mens Womens` and Kids, and a split can't be taken back. `tag shoots\2026\a.jpg Home` tags shoots2026a.jpg.
7. **Names that look the same can be different.** `café/a` is two files if its accent is encoded in two ways, and a decision for the folder reaches only one. `A B` with a no-break space is a different label from `A B`, as `Ｂolt` is from `Bolt`.
8. **Some other runs are slow, and README.md gives no time for them.** 100 saved searches over 100,000 tags, after 999 combinations in a row, took 131 seconds. Syncing 100,000 tags among 21 nodes took 2 seconds with the default faults, 18 with `--crashes 90` and 160 with `--crashes 99`. `wait 1000000` took 46 seconds for 100 nodes that were already in sync.
