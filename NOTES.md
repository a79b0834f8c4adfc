# Notes

## Rules that always hold
1. My tag follows its label through renames, even if the old name is reused for something else.
2. A file tagged with a divided label is listed for review until a person chooses for it, or decides for its folder. It's never assigned by guesswork.
3. Combining labels counts each file exactly once.
4. No reorganization or withdrawn decision loses my tag: it's always under a current label, by the choices and decisions that still stand, or listed for review.
5. My saved search follows its labels, and never calls a file a match, or leaves it out, if a pending choice could change that.
6. My office never forgets a change that it has accepted, or anything that it has shown me. No delay, repeat or crash loses such a change or applies it twice.
7. Offices that have the same changes show the same vocabulary, results, review list, backlog and decisions, in whatever order the changes came.
8. Untagging takes off every tag that my office knows was surely under that label, whatever the label has since become, and no other tag.
9. A search says so whenever a combination has brought another label into it, and only then.
10. A decision settles only tags made with its label in its folder, however late they arrive, and never overrides a person's choice for a file.
11. A label leaves the vocabulary only by a drop whose office had seen every use of it. That changes no other label's name or files, and its id never comes to mean another label.
12. Choosing an option that my office's review list offers for a tag never adds to the options of the file's other tags there. A choice from an office that hadn't heard of a decision may send them back to review.

## Other rules
These are the rules that neither SPEC.md nor README.md gives.

### Names
- Names of labels and searches ignore case, spaces at either end, and how an accent was typed. Names of files and nodes don't. No name is blank or holds a control character, and a label's can't begin with @.
- A name means the current label that has it, as far as that node knows. Failing that, it means the label that once had it. If it could mean several that haven't ended up together, the command is refused and lists their ids. If they have, it means the current one, or else the one with the highest id, and in `untag` it means them all.
- A node refuses a name that another current label has. Labels that get the same name at different offices stay apart until someone combines them.
- Three commands look up their first name among fewer labels, by any name that those have had, even if a current label has taken it. `choose` looks among the labels that the file's tags in review were made with, `decide` among those that now lead to several current labels, and `withdraw` among those that the folder has decisions for. Each is refused if it finds none. If it finds several, it's refused and lists their ids, even if they've ended up together.

### Reorganizing
- A retired label can still be tagged or searched for, but not renamed, combined or divided.
- Offices that make exactly the same combination or split get the same labels, each shown with its lowest id and that office's spelling. Splits that differ at all keep their parts apart, even parts with the same name.
- Rival reorganizations of one label both stand, and its files go to review. If one office combines A and B into X, and another B and C into Y, B's files are listed between X and Y.
- If all the parts of a divided label are combined again, its files go there and leave the review list.
- Of rival renames, or rival searches saved under one name, the one whose node had seen more changes wins, and then the node whose name sorts last. A losing rename still counts as an old name.
- A rename that crosses a combination or a split renames only the retired label.

### Dropping
- `drop` looks up its label as `rename` does. It's then refused if that was by an old name, or else if `create` didn't make the label, or else if the node knows it to be in use.
- A saved search that loses to a rival still cancels a drop that hadn't seen it.
- Reports decide where to print ids as though a dropped label had never been made. A `now also` line gives a dropped label's id only if a label that isn't dropped has had that name, so it may print `Sale or Sale`.

### Untagging and choosing
- A tag's routes are the chains of combinations and splits from the label that it was made with to a current label, both ends included. If choices stand for the tag, only the routes through a chosen label count. A choice or a decision that was replaced or withdrawn is forgotten.
- `untag` removes the file's tags whose every route passes through a label that the name means, even if they're in review, and is refused if there are none. It spares tags that the node hadn't seen.
- A choice picks one label, for the tags that the node had seen. A later tag with the divided label needs its own choice, and so does a chosen label that's divided in turn.
- Two different choices for one tag go back to review, between those two. A choice stands when a rival plan brings more options.

### Folders
- A script is wrong if a folder doesn't end in `/`. `decide` is refused unless its second label is a current one that its first leads to.
- `backlog` totals the review list by question, and then by each file's name up to its last `/`. `decisions` has a line for each folder and label with standing decisions, which counts the files with a tag that they reach, even those still in review. In both, a line counts a file once, and the lines of each level are sorted as printed text.

### Searches
- A search for a divided label covers all of its parts. One for a combined label finds all of the combination's files, so `A without B` finds nothing once A and B are combined.
- A condition is a run of labels joined by `or`. It covers the labels that it names and all that descend from them. It has brought in a label that was combined with one that it covers, unless it covers that label too, or names one of that label's descendants.
- Directly under a search's heading, `(now also takes in LABELS)` lists what its first condition and its `with` conditions have brought in, and then `(now also leaves out LABELS)` what its `without` conditions have. A line with no labels is left out. Each line gives a label once, by its latest name, ordered and joined as in the heading, and with its id where the review list would print one.
- Searches don't treat it as a pending choice that `choose` could still pick a label which a decision has ruled out.

### The simulation
- A node's own changes go to disk at once, and others' at each round or sync, and whenever it prints a report or accepts or refuses a command. So a crash can make it forget only later news, until it asks again. `network` is the simulator's report and no node's, so it puts nothing on disk.
- A round is twice `--delay`. A node that crashes at random restarts at once. One that the script crashes refuses commands until it's restarted.
- So that a simulation ends, fault chances stop at 99%, a delay at 1,000 ticks and one `wait` at 1,000,000.
- Today's sizes and speed, which README.md gives, are enough.
