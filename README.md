# Renaming Labels in Flight

Replicas of an asset library rename, combine and divide labels while other offices, offline, keep tagging files with the old ones. Each node records how labels descend from one another, and translates tags and saved searches through that history. A script drives the nodes over a simulated network with delays, losses, repeats and crashes.

    stet build
    tmp/main examples/rebrand.txt
    tmp/main examples/rebrand.txt --seed 7 --delay 20 --loss 70 --repeats 70 --crashes 70

Both runs of [the example](examples/rebrand.txt) print [the same report](examples/rebrand.out), which ends:

    tokyo: searches
      household = Garden or Kitchen: 2 files
        grill.jpg
        pan.jpg
      launch = Bolt: 1 file
        poster.png
      outdoors = Garden: 0 files
        grill.jpg (depends on review)
    tokyo: review
      grill.jpg, tagged Home: choose Garden or Kitchen

With no file, the script is read from standard input. `--help` explains the options. The exit code is 1 if a node refused a command, and 2 if the script or an option is wrong, in which case nothing runs.

## Scripts

A script begins with `nodes NAME...`, and has one command on each line. Quotes and `#` comments work as in a shell. Time passes only in `wait` and `sync`.

| Command | What it does |
|-|-|
| `NODE: create NAME` | Makes a label |
| `NODE: rename LABEL to NAME` | Renames a label |
| `NODE: combine LABEL... into NAME` | Replaces several labels with one |
| `NODE: split LABEL into NAME...` | Replaces one label with several |
| `NODE: tag FILE LABEL`, `NODE: untag FILE LABEL` | Adds or removes a tag |
| `NODE: choose FILE LABEL as LABEL` | Settles a tag that's in review |
| `NODE: save NAME as QUERY`, `NODE: search QUERY` | Saves a search, or runs one |
| `NODE: vocabulary`, `NODE: searches`, `NODE: review` | Prints the labels, the saved searches' results, or the files that need a choice |
| `NODE: show` | Prints all three |
| `offline NODE...`, `partition NODE...`, `online NODE...` | Cuts nodes off one by one, cuts them off together, or reconnects them |
| `crash NODE...`, `restart NODE...` | Stops nodes, or starts them from their disks |
| `wait TICKS` | Lets time pass |
| `sync` | Runs until the nodes that can reach each other have the same changes |
| `network` | Prints each node's state, and counts of messages and faults |

A LABEL is a current name, an old name, or an id from the vocabulary, such as `@paris.4`. Where a report prints an id beside a name, use it to pick that label out from others of the same name. The QUERY `A or B with C without D or E` finds files that are under A or B, and under C, and under neither D nor E.

## How it works

A node turns names into permanent ids when it accepts a request (`request`, `vocabulary`). Tags and searches keep those ids (`catalog`, `search`), and are translated when they're read (`lineage`). Each node journals its changes, sends them to the others, and keeps asking peers for what it lacks (`journal`, `node`). The simulation is in `network`, and the command in `script`, `driver` and `report`. All are in src/.

## What's proved, and what's tested

These are proved, for calls that return:

- Renaming a label, or creating one with any name, rewrites no tag or saved search, and doesn't change which current labels an existing label leads to.
- When current labels are combined or divided, each then leads to all of the new labels and to nothing else.
- Translating a tag finds exactly the current labels that it could mean, and there's always at least one. The file is assigned if there's just one, and otherwise the tag is in review.
- A label's list has each of its files exactly once, and no other file.
- Given a translated search and the options for a file's tags, a yes or a no stays right whichever options are chosen, and a file with nothing to choose always gets one or the other.
- A journal never holds a change twice, no message removes one, and a node's own changes are still in its journal after a crash.

The rest is only tested: that nodes converge and print the same, what rival changes add up to, looking up names, applying tags and choices, translating and running a whole search, parsing and printing. The main test compares random rebrandings on a faulty network with a plain model that ignores arrival order. That changes are applied without gaps, and after the labels that they name, is checked at run time.

The largest test has 21 nodes, 2,000 labels and 100,000 tags. It takes about 5 seconds and 900 MB.
