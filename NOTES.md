# Notes

## Open questions
- **Whose direction is measured?** The spec says "hillside slope and direction". Telling whether the
  trail runs straight downhill takes both the trail's bearing and the way the hillside faces, so a
  survey gives both.
- **What is climb?** Uphill one way is downhill the other, and a score mustn't depend on the way. So
  climb is every change of height, up or down, which is what a walk there and back climbs.
- **Are the thresholds, the score's weights and the crew's pace right?** The spec gives none. Those
  in README.md are guesses that a trail crew should check. All but the weights are options.
- **What about a stretch that's too much for one trip?** It can't be shared between trips, so it's in
  none, even if it's the worst. The plan lists it apart, with the hours that it would take.

## Rules that must always hold
1. A stretch's totals are exactly those of a plain count, to the centimeter.
2. Surveying in the opposite direction never changes a risk score.
3. No stretch is in two trips, or twice in one.
4. No trip takes longer than the crew's hours, including the walk back.
5. A trip never starts from a lesser stretch while a worse one that the crew could repair is waiting.
6. A damaged file is refused, and never becomes a work list that looks complete.
