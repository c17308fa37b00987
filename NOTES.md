# Notes

## Open questions about the spec
- **Is a mirror image a repeat?** The spec only rules out a question that's rotated. A mirror image is
  no fresher to a candidate, so it counts as a repeat too.
- **How fresh is "fresh for every sitting"?** Nothing is remembered between runs. The papers of one
  run share no question, but two runs may share one by chance.

## Rules that must always hold
1. Exactly one choice is right: it shows the holes that a real sheet would have, and the key names it.
2. No two choices of a question show the same holes.
3. The unfolded sheet has as many holes as the layers that were punched.
4. No punch lands on a crease or an edge, even one that's hidden inside the stack.
5. A paper never repeats a question, even rotated or mirrored.
6. Each wrong choice is what you'd get by making the one mistake that the key gives for it.
7. A candidate's paper doesn't give its answers away.
