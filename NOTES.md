# Notes

## Open questions
- **What if two offices reorganize one label differently before they sync?** Say one combines A and B into X, and the other B and C into Y. Both changes stand, and B counts as divided: its files are listed for review between X and Y. Merging X and Y would be a guess.
- **What if all the parts of a divided label are combined again?** Only one label is left to choose, so its files go there and leave the review list.
- **What if two people choose differently for one tag?** It goes back to review, between their two choices.
- **What does a saved search for a divided label find?** Files under any of its parts. A search for a label that was combined finds all of the combined label's files, so it gets wider.

## Rules that always hold
1. My tag follows its label through renames, even if the old name is reused for something else.
2. A file tagged with a divided label is listed for review until a person chooses. It's never assigned by guesswork.
3. Combining labels counts each file exactly once.
4. No reorganization loses my tag: it's always under a current label or listed for review.
5. My saved search follows its labels, and never calls a file a match, or leaves it out, if a pending choice could change that.
6. Once my office has accepted a change, no delay, repeat or crash loses it or applies it twice.
7. Offices that have the same changes show the same vocabulary, results and review list, in whatever order the changes came.
