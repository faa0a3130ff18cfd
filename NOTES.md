# Notes

## Open questions
- **What does a pair behind the lead do when it turns unasked?** It can't take the team with it, so
  here it shoulders out of line until the chain hauls it back, which kinks the furrow.
- **Does "yoked pairs never come apart" mean the two oxen of a pair, or one pair from the next?**
  It's taken to mean both.

## Rules that must always hold
1. An ox turns unasked only where it remembers turning that way before.
2. An ox swings its head before it turns unasked, in time for me to call "on" and stop it.
3. Each cell of ground scores once, however often I plow it.
4. The two oxen of a pair stay side by side, and each pair stays chained to the one ahead.
5. No ox walks into a hedge or a tree, and I can always turn the team out of a corner.
6. The sun always sets, and nothing is plowed after it has.
