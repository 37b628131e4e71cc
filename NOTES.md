# Notes

## Open questions about the spec
- **What does the question ask for?** The spec speaks of an unknown weight and of an empty pan. By
  default the answer is a numbered weight. A teacher may instead ask for a number of the lightest
  fruit, and then no scale has a numbered weight on it.
- **What is a grade?** It's taken to be a difficulty, and not a school year.
- **When is a scale needed?** It's taken to be needed if, without it, other whole-number weights
  would fit the rest and give another answer. So a scale that only saves steps is dropped, and so is
  one that a pupil could do without by trying whole numbers.

## Rules that must always hold
1. Every scale that is drawn level has exactly equal totals, in the riddle and in the key.
2. The scales shown determine the answer, and it's the answer that the key gives.
3. Each step removes equal things, shares into equal groups or swaps equivalents. None uses negative
   or fractional fruit.
4. Every scale is needed, apart from the one distraction that a teacher may ask for.
5. The number of steps sets the grade, and the teacher gets the grade that they asked for.
6. The pictures show exactly the fruit and weights that the reasoning used.
