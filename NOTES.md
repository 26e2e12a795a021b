# Notes

## Open questions
- **Should a stream go on past a rejected reading?** It stops there, and the other streams go on. Skipping it would leave a hole before the resume point, and the next interval would have no starting temperature. So an outage in a recording has to be filled in by hand.
- **Is there a plausible range for the ambient temperature?** The spec declares a range only for load, so any ambient above -273 °C is taken. A logger's code for "no data", such as 999, would be counted as weather.
- **Which insulation?** Aging is that of thermally upgraded paper in IEEE C57.91, whose normal rate is at 110 °C. Plain kraft paper ages faster.

## Rules that must always hold
1. Each interval's aging is counted exactly once in its unit's total, even if the library crashed partway through it and the step was repeated.
2. A reported hot-spot temperature is never below the same interval's top-oil temperature.
3. A load outside the unit's declared range is rejected with its stream and position. It's never clamped.
4. The resume point is always the first interval whose aging is missing from the total.
5. A crash of the library doesn't end the run, or change its results.
6. A total never mixes two sets of constants, or two versions of a stream.
