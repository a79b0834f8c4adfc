# Renaming Labels in Flight

Midway through a rebranding, a company renames, combines and divides the labels in its asset library, while offices that are offline keep tagging files with the old ones. This program simulates those offices, and merges their work so that each file ends up under the right new label. If a file's label was divided, the program never guesses. It lists the file for a person to review.

Each office is a node with its own copy of the library. You write a script of what they do, and the program runs it over a simulated network with delays, losses, repeats and crashes.

## A first run

In [this script](examples/first.txt), Paris renames one label and divides another, while Tokyo is offline and still using both:

    nodes paris tokyo
    paris: create Spark
    paris: create Home
    sync

    offline tokyo
    paris: rename Spark to Bolt
    paris: split Home into Kitchen Garden
    tokyo: tag poster.png Spark
    tokyo: tag pan.jpg Home
    online tokyo
    sync

    paris: search Bolt
    paris: review
    paris: choose pan.jpg Home as Kitchen
    paris: vocabulary

Build the program, and run the script:

    stet build
    tmp/main examples/first.txt

It prints:

    paris: search
      Bolt: 1 file
        poster.png
    paris: review
      pan.jpg, tagged Home: choose Garden or Kitchen
    paris: vocabulary
      Bolt (@paris.1, formerly Spark): 1 file
        poster.png
      Garden (@paris.4.2): 0 files
      Kitchen (@paris.4.1): 1 file
        pan.jpg
      Home (@paris.2): retired, now Garden or Kitchen

The poster followed Spark to Bolt, and the pan waited in review until someone chose for it. [A longer example](examples/rebrand.txt) adds a combination, a reused name, saved searches and a crash. It prints [the same report](examples/rebrand.out) on a mild network and on a bad one:

    tmp/main examples/rebrand.txt
    tmp/main examples/rebrand.txt --seed 7 --delay 20 --loss 70 --repeats 70 --crashes 70

With no file, the script is read from standard input. `--help` explains the options. The exit code is 1 if a node refused a command, and 3 if the output couldn't be written. If the script or an option is wrong, nothing runs and the exit code is 2.

## Scripts

A script begins with `nodes NAME...`, and has one command on each line. Quotes and `#` comments work as in a shell. Time passes only in `wait` and `sync`.

| Command | What it does |
|-|-|
| `NODE: create NAME` | Makes a label |
| `NODE: rename LABEL to NAME` | Renames a label |
| `NODE: combine LABEL... into NAME` | Replaces several labels with one |
| `NODE: split LABEL into NAME...` | Replaces one label with several |
| `NODE: drop LABEL` | Clears away a label that `create` made, if it isn't in use |
| `NODE: tag FILE LABEL`, `NODE: untag FILE LABEL` | Adds or removes a tag |
| `NODE: choose FILE LABEL as LABEL` | Settles a tag that's in review |
| `NODE: decide FOLDER LABEL as LABEL` | Settles a folder's tags for a divided label, even those that arrive later |
| `NODE: withdraw FOLDER LABEL` | Takes back a folder's decisions for a label |
| `NODE: save NAME as QUERY`, `NODE: search QUERY` | Saves a search, or runs one |
| `NODE: vocabulary`, `NODE: searches`, `NODE: review` | Prints the labels, the saved searches' results, or the files that need a choice |
| `NODE: show` | Prints all three |
| `NODE: backlog` | Totals the review list, by question and then by folder |
| `NODE: decisions` | Prints the standing decisions, and how many files each reaches |
| `offline NODE...`, `partition NODE...`, `online NODE...` | Cuts nodes off one by one, cuts them off together, or reconnects them |
| `crash NODE...`, `restart NODE...` | Stops nodes, or starts them from their disks |
| `wait TICKS` | Lets time pass |
| `sync` | Runs until the nodes that can reach each other have the same changes |
| `network` | Prints each node's state, and counts of messages and faults |

A LABEL is a current name, an old name, or an id from the vocabulary, such as `@paris.4`. Where a report prints an id beside a name, use it to pick that label out from others of the same name.

## Searching

The QUERY `A or B with C without D or E` finds files that are under A or B, and under C, and under neither D nor E.

When a combination has brought other labels into a search, `search`, `searches` and `show` say so. Here `press` was saved as `Cleared`, which was then combined with Draft:

    press = Campaign: 2 files
      (now also takes in Draft)
      a.jpg
      b.jpg

Labels that were brought into a `without` are listed as `(now also leaves out …)`. Saving the search again with current labels clears these lines.

## Settling a review by folder

`backlog` shows where the work is, and `decide` settles a whole folder, even for tags that are still on their way. [This script](examples/folders.txt):

    nodes paris tokyo
    paris: create Home
    sync
    offline tokyo
    paris: tag cook/pan.jpg Home
    paris: tag cook/herbs.jpg Home
    paris: tag yard/rake.jpg Home
    paris: tag logo.png Home
    paris: split Home into Kitchen Garden
    paris: backlog

    paris: decide cook/ Home as Kitchen
    paris: choose cook/herbs.jpg Home as Garden  # an exception
    tokyo: tag cook/wok.jpg Home                 # a late tag
    online tokyo
    sync
    tokyo: decisions
    tokyo: search Kitchen

prints:

    paris: backlog
      tagged Home, choose Garden or Kitchen: 4 files
        (no folder): 1 file
        cook/: 2 files
        yard/: 1 file
    tokyo: decisions
      cook/, tagged Home, as Kitchen: 2 files
    tokyo: search
      Kitchen: 2 files
        cook/pan.jpg
        cook/wok.jpg
        logo.png (depends on review)
        yard/rake.jpg (depends on review)

A FOLDER ends in `/`, and holds every file whose name begins with exactly that text. It needn't hold any yet. A decision reaches the folder's tags that were made with its first label. It counts as their choice in every report and in `untag`, and follows later changes to the vocabulary as a choice does.

- If several folders hold a file and have decisions for a label, only the deepest counts.
- `choose` works as though there were no decisions, so it can make an exception of a file, even with a label that the review list doesn't offer. A tag with a choice of its own follows just its choices.
- Deciding again replaces the decisions that the node has seen for that folder and label. If offices decide differently while out of touch, both decisions stand, and the files go to review between their labels.
- `withdraw cook/ Home` takes back the decisions that the node has seen for exactly that folder and label. Each tag is then placed by the choices and decisions that still stand, or goes back to review.

## Untagging

`untag` takes off each of the file's tags that was surely under the label, whatever that has since become. Say Cups was combined into Drinkware, and Drinkware and Plates into Table. Then `untag FILE Drinkware` removes a tag that was made with Cups, and leaves one that was made with Plates.

## Dropping a label

`drop Kitchn` clears away a label that was made by mistake. It takes only the label's current name or its id, so a repeated `drop` can't hit a label that once had the name. It's also refused if the label is retired, if it came from a combination or a split, or if it's in use. A label is in use while a tag made with it, a saved search that names it or a decision for its tags stands.

A dropped label has no line in the vocabulary, and its names and its id are looked up as though it had never been made. So its name is free again. Its id is never reused.

## Limits that you're likely to meet

- Quote any name that has an apostrophe or a backslash, as in `"Men's"` and `'shoots\a.jpg'`. Unquoted, `Men's Women's` is read as the one name `Mens Womens`, and a path loses its backslashes.
- A settled choice can't be chosen again. To correct one, `untag` the file and then `tag` it.
- `decide` doesn't reach a tag that was chosen by hand, even once its chosen label is divided. Such a tag has to be chosen by hand again.
- An `untag` beats a `choose` that crosses it, which means that neither office had heard of the other's change. Of rival searches that are saved under one name, only one is kept. Nobody is told in either case.
- Nothing is kept between runs. The nodes' disks are simulated, so every script starts with an empty library.
- Syncing many nodes under very frequent crashes is slow. [Which runs grow slow](#which-runs-grow-slow) has the times.

## Rare corners

**A drop that crosses another change.** An office that hasn't heard of the drop may still act on the label:

- If it tags a file with the label, saves a search that names it, or divides it and decides for a folder, the drop is cancelled for good, even if that use has since been removed, replaced or withdrawn. The label is back at every office until someone drops it again. If a new label has taken its name, the two stay apart, and ids tell them apart.
- If it only drops, renames, combines or divides the label, the label stays dropped. The labels that a combination or a split made stand, and a search's `now also` lines still name the dropped one.

**A choice that doesn't agree with a decision.** A choice agrees if it's of a label that the deepest folder's decisions now pick for its tag's label, or of one that descends from such a label. A choice that doesn't agree keeps those decisions from the file's other tags with that label too, until its own tag is removed.

**A second `untag`.** `untag` judges each tag as it stood before that `untag`. So a second one is needed when the first removes a choice that was keeping a folder's decision from another of the file's tags. Say a file's Home tag was chosen as Kitchen, which was then divided, and the folder is decided as its part Pots. That choice doesn't agree, so it keeps a late Home tag in review. `untag FILE Kitchen` removes only the first tag. The decision then reaches the late one, so the file is under Pots until you untag it again.

**A file that can't match.** A search judges its conditions one by one, so a file may depend on review though no choice would make it match. A file that's in review between A and B is listed that way for `A with B`. Such files are never counted.

## How it works

A node turns names into permanent ids when it accepts a request (`request`, `vocabulary`, `directory`). Renames, combinations and splits change only the vocabulary (`revisions`). Tags and searches keep those ids (`catalog`, `library`), and are translated when they're read (`tags`, `search`, `lineage`). That's also when a folder's decisions are applied to its tags (`decisions`). A drop says how many uses of its label its node had ever seen (`usage`). It hides the label only if there have been no others, and any use that arrives later brings the label back. Each node journals its changes, sends them to the others, and keeps asking peers for what it lacks (`journal`, `node`). The simulation is in `network`, and the command in `script`, `driver` and `report`. All are in src/.

## What's proved, and what's tested

These are proved, provided that the program neither hangs nor panics. The numbers are those of the rules in NOTES.md.

- **Names (1).** A name becomes the id of the current label that has it, or else of a label that once had it, leaving out dropped labels. It's refused if it could mean labels that haven't ended up together. (`choose` looks up its first name among the file's tags in review, `decide` among the divided labels, and `withdraw` among those that the folder has decisions for.) An id never comes to mean another label.
- **Requests (1, 2).** A request is accepted exactly when it's valid, as src/request_rules.stet spells out, and becomes the change that was asked for. A choice settles only tags that are in review, with one of their options, both judged as though there were no decisions.
- **Renames (1).** Renaming a label, or creating one with any name, rewrites no tag, decision or saved search, and doesn't change which current labels an existing label leads to.
- **Combinations and splits (2, 3, 4).** Whatever led to one of the old labels then leads to all of the new ones, and nothing else moves. That holds even if a rival change has already retired the old labels. Repeating a combination or a split moves nothing, and gets the labels that the first one made, however they've been renamed. Dividing a current label leaves in review every tag that was under it or had it as an option. A combination takes over every tag that was under one of its labels.
- **Tags (2, 4).** A new tag has no choice. `untag` and `choose` touch only the tags that their node picked out when it accepted them. No other change removes a tag or gives one a choice of its own.
- **Decisions (10).** A decision reaches exactly the tags made with its label in its folder, unless a deeper folder has one for that label, or the tag has a choice of its own, or another of the file's tags with that label has a choice that doesn't agree. It then counts as their choice in labels' lists, in searches, in finding the tags in review, and in `untag`. The number of files that it reaches is right.
- **Replacing and withdrawing (4).** A decision or a withdrawal ends just the decisions that stood at its node for that folder and label, and nothing else makes or ends one. Neither changes a tag or a file's own choice, and whatever decisions stand, every tag is under a label or in review.
- **Dropping (4, 5, 11).** A drop hits only the label that has the typed name today, or the typed id. It changes no label's names, ids or history, and no tag, decision or saved search. It carries the number of tags, saved searches and decisions that its node had ever seen made with the label. A label is left out of lookups from when a drop arrives whose number equals the node's own, until another use arrives, and at no other time. One that came from a combination or a split is never dropped. Each time a drop takes effect, the program checks that its label has no standing use. So neither a tag's label nor anything that it has become is ever hidden. Leaving out the vocabulary's line, and where reports print ids, are only tested.
- **Untagging (8).** `untag` picks out exactly the file's tags whose every route, as NOTES.md defines it, passes through a label that the name means. If the name is clear, it's refused only when there are none.
- **Translation (2, 4).** Translating a tag finds exactly the current labels that it could mean, and there's always at least one. If there's just one, the file is under it. Otherwise the tag is in review.
- **Counting (3).** A label's list has each of its files exactly once, and no other file.
- **Searches (5).** A saved search is replaced only by one with its name that wins over it, by the rule in NOTES.md. It looks for just what its labels have become, and lists no file twice. A file is called a match, or left out, only if that's right for every option that its tags have now. It depends on review only if one of its tags has options both inside and outside one of the search's conditions.
- **Offered choices (5, 12).** Choosing one of the options that a tag has at a node adds to the options of none of the file's tags there, even if the choice misses some of them. This takes it that a decided label descends from the one that it was decided for, which is only tested.
- **Widened searches (9).** The labels that are worked out for the two `now also` lines are exactly those that the search's conditions have brought in, by the rule in NOTES.md. A condition that names only current labels brings in none. If a condition can find an unrelated label's files, it always reports a label as brought in. Unrelated means neither an ancestor nor a descendant of any label that the condition names. Printing the lines is only tested.
- **Nodes (6).** A node's library is always what comes of applying each change in its journal once, an accepted request is recorded once, and a journal never holds a change twice. No message removes a change, and nothing that the network does, even a crash, takes away a node's own. A node takes all the changes in a message, if it already has those that they build on. When it asks a peer for news, one answer brings every change that the peer had, unless the asker has crashed in between. When `sync` ends, the running nodes that can reach each other have the same changes, on disk. A node that's down hears nothing while time passes.
- **Remembering (6).** Once a running node has printed a report, or accepted or refused a command, every change that it had then is on its disk. No command, and no crash, takes a change off a disk.

The following is only tested:

- Nodes with the same changes show the same, in whatever order those came (7). The proofs say what each change does, and not that two orders agree.
- `sync` ends, and nothing panics.
- `untag` and `choose` reach each node after the tags that they act on, and `decide` and `withdraw` after the decisions that they end.
- A drop reaches each node after all that its author had seen. That's why equal numbers mean that it had seen every use (11), and had seen each one end.
- A rename or a saved search wins over all those that its author had seen.
- Every tag has a route, since a label that's chosen or decided descends from the tag's own on every node.
- The network really has the faults that were asked for.
- A refusal gives the right reason, a label that several offices made shows the right id and spelling, and an old name picks the right label among retired ones that ended up together.
- Scripts are parsed correctly, with blank and other unusable names and folders refused. Each command is handed to its node, and the reports are printed correctly, including the backlog's totals.

The claims take Unicode's rules for matching names from the same library as the code. Some rules are checked each time a change is applied. The program stops if the change skips one of its author's earlier ones, names an unknown label, reuses a label's id, drops a label that `create` didn't make, or would hide one that's in use.

The main test, in src/rebranding.tests, runs random rebrandings on a faulty network, and compares every answer and report with a plain model that ignores arrival order. src/features/ has a file of scripts for each feature, and the scripts in test/ try the built program on large libraries and the worst faults. To check everything, run:

    stet prove --thorough
    stet test --thorough --scripts

## Which runs grow slow

Every node keeps every change in memory, and there are no snapshots and no index of files. So some runs take time in proportion to the product of two sizes.

- Many crashes in a long history are slow, since a crash that loses news replays the node's whole journal. 20,000 tags with a `sync` after each take about 4 seconds. Syncing 100,000 tags among 21 nodes takes 2 seconds with the default faults, half a minute with `--crashes 90`, and over 4 minutes with `--crashes 99`.
- Many searches over many files are slow, since each search visits every file. 2,000 saved searches over 100,000 files take about 2 seconds, whether or not the files' label has been divided. Each of a search's conditions also translates every retired label that has tags, once. A search takes about ten times as long if a decision bears on it, since it then looks up each file's folders.
- Many `untag` or `choose` commands for a file with many tags are slow, since each looks at them all. Removing 8,000 tags from one file, one at a time, takes 2 seconds.
- Many tags on labels with long histories are slow, since the vocabulary and the review list translate each tag. The largest test is such a run, with 21 nodes, 2,000 labels and 100,000 tags. It takes about 4 seconds and 1 GB. `untag` goes through a tag's whole history even if a choice has settled it.
- Many commands that use an old name that many labels have had are slow, since each of those labels is translated. 1,000 tags by a name that 1,000 retired labels have had take about 7 seconds. Dropped labels cost much less, but creating and dropping one name 10,000 times takes nearly a second.
