# Notes

## Open questions
- The brief doesn't say whether a game can be put down and picked up. Thirty years is a long
  sitting, so it's saved if the player names a file, and otherwise no file is touched.
- The brief doesn't say what a tower is worth if it's crowned and then falls. Here it's half.

## What must always hold
1. Every kilo is carried. Each storey bears exactly the weight of the people above it.
2. Every wobble is somebody's. A tower only falls through a named person who was trembling.
3. A tower counts fully only once it's safely down, and calling it down before the top is safe.
4. Trust is for life. Nothing that happens takes it away from two people.
5. Nobody comes to harm. No one is put in two places, in a place that's wrong for their age, or
   under far more than they can bear, and a fall costs only nerves and onlookers.
6. Children keep growing, and yet the club can always build something, for all thirty years.
7. A poster leaves nobody out.
