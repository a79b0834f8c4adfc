# Notes

## Open questions
- **What if two offices reorganize one label differently before they sync?** Say one combines A and B into X, and the other B and C into Y. Both changes stand, and B counts as divided: its files are listed for review between X and Y. Merging X and Y would be a guess.
- **What if all the parts of a divided label are combined again?** Only one label is left to choose, so its files go there and leave the review list.
- **What if two people choose differently for one tag?** It goes back to review, between their two choices.
- **What does a saved search for a divided label find?** Files under any of its parts. A search for a label that was combined finds all of the combined label's files, so it gets wider, and `A without B` finds nothing once A and B are combined.
- **Does a choice stand when a rival plan brings more options?** It does. If one office splits A into P and Q and chooses P for a file, while another splits A into R and S, the file stays under P. It could go back to review instead.
- **Should a search leave out a file that no choice could make match?** It judges its conditions one by one, so a file in review between A and B "depends on review" for `A with B`. Such files are never counted. Leaving them out would mean trying combinations of choices, which can take exponential time.
- **How large does a simulation have to be?** The spec gives no sizes. Every node keeps every change in memory, a crash that loses news replays the node's whole journal, and each search visits every file. So 20,000 tags with a `sync` after each take 3 seconds, and 2,000 saved searches over 100,000 files take 11. Snapshots and an index would be faster, but are more state to keep right.

## Rules that always hold
1. My tag follows its label through renames, even if the old name is reused for something else.
2. A file tagged with a divided label is listed for review until a person chooses. It's never assigned by guesswork.
3. Combining labels counts each file exactly once.
4. No reorganization loses my tag: it's always under a current label or listed for review.
5. My saved search follows its labels, and never calls a file a match, or leaves it out, if a pending choice could change that.
6. Once my office has accepted a change, no delay, repeat or crash loses it or applies it twice.
7. Offices that have the same changes show the same vocabulary, results and review list, in whatever order the changes came.
8. Untagging takes off every tag that my office knows was surely under that label, whatever the label has since become, and no other tag.

## Other rules
- Names of labels and searches ignore case, spaces at either end, and how an accent was typed. Names of files and nodes don't. No name is blank or holds a control character, and a label's can't begin with @.
- A name means the current label that has it, as far as that node knows. Failing that, it means the label that once had it. If it could mean several that haven't ended up together, the command is refused and lists their ids. If they have, it means the current one, or else the one with the highest id, and in `untag` it means them all.
- A retired label can still be tagged or searched for, but not renamed, combined or divided.
- A node refuses a name that another current label has. Labels that get the same name at different offices stay apart until someone combines them.
- Offices that make exactly the same combination or split get the same labels, each shown with its lowest id and that office's spelling. Splits that differ at all keep their parts apart, even parts with the same name.
- Of rival renames, or rival searches saved under one name, the one whose node had seen more changes wins, and then the node whose name sorts last. A losing rename still counts as an old name.
- A rename that crosses a combination or a split renames only the retired label.
- A tag's routes are the chains of combinations and splits from the label that it was made with to a current label, both ends included. If choices stand for the tag, only the routes through a chosen label count.
- `untag` removes the file's tags whose every route passes through a label that the name means, even if they're in review, and is refused if there are none. It spares tags that the node hadn't seen, and beats a choice made at the same time.
- `choose` looks up its first name among the labels that the file's tags in review were made with, even if a current label has taken that name. If several of those have had the name, it's refused and lists their ids, even if they've ended up together.
- A choice picks one label, for the tags that the node had seen. A later tag with the divided label needs its own choice, and so does a chosen label that's divided in turn.
- A node's own changes go to disk at once, and others' at each round or sync. So a crash can make it forget recent news until it asks again.
- A round is twice `--delay`. A node that crashes at random restarts at once. One that the script crashes refuses commands until it's restarted.
- So that a simulation ends, fault chances stop at 99%, a delay at 1,000 ticks and one `wait` at 1,000,000.
