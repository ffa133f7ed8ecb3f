# Notes

## Open questions
SPEC.md is a short brief. These are the readings that the program takes.

- **Is the nudge part of the rounding?** No. The batch may be nudged by up to her `nudge` (10% unless
  she says), and the page says when it was. Her `tolerance` is then measured from the nudged batch,
  since that's what keeps the ingredients in proportion. `nudge: 0%` turns nudging off.
- **If a size fails in just one measuring system, is all of it withheld?** Yes, since the brief says
  "that size". She can list fewer `systems`.
- **How large is a cup?** 240 ml, with a 15 ml tablespoon and a 5 ml teaspoon, in every system. Pints
  and quarts are the US ones: 2 and 4 cups.

## Rules that must always hold
1. The portions in the steps add up exactly to the ingredient list, and the ingredient lists add up
   exactly to the shopping list.
2. No amount is further from the exact one than my tolerance. If that can't be done, the size isn't
   published, and I'm told which ingredient is why.
3. Oven temperatures and baking times are never multiplied by the batch size.
4. Nobody is asked for part of an egg, or for a measure that kitchens don't own.
5. A batch is never nudged further than I allow, and it's the same batch in every system.
6. A file that the command didn't write is never replaced or removed.
