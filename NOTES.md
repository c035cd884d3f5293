# Notes

## Open questions
SPEC.md is a short brief. These are the places where it's silent, and what was decided.

- **How far back can an inspector send an image?** To retouching or to outlining. So claiming an
  image for inspection reserves a place at both, and the one that isn't used is given up.
- **Do photos that nobody has started count toward a limit?** No. They wait with their order, and
  an image takes its place at outlining when an outliner claims it.
- **May a worker hold several images?** No, one at a time.

## Rules that must always hold
1. No stage holds more than its limit, counting reserved places.
2. Nobody claims an image until its next place is reserved, so finished work always has somewhere
   to go.
3. An inspector can always send an image back, and full stages never jam the line.
4. Rework is taken before new work.
5. An order is released only when every one of its images has passed.
6. No photo is lost or given to two workers, even if commands run at once, or one is killed, or the
   power fails.
