# Notes

## Open questions
- SPEC.md doesn't say whether the energy tolerance is relative or absolute. The caller says which.
  A relative one is a share of the starting energy, and is refused if that energy is 0.
- SPEC.md lists force functions, but energy can't be measured from forces alone. The caller passes
  the potential energy as well.
- SPEC.md doesn't say what is an integer in the integer form. Here the state is. The forces are the
  same functions of floats in both forms, and each update is rounded before it's added.

## Rules that must always hold
1. In integer form, if I go any number of steps forward and as many backward, I get my starting
   state, bit for bit.
2. In integer form, a number that doesn't fit is an error. It's never wrapped or clamped.
3. A scheme that isn't symmetric is refused, so I can never run one.
4. The step that's chosen for me met my tolerance in its trial, and no larger step that was tried
   did. If none met it, I get an error and no step.
5. Energy that only wobbles isn't reported as drift, and steady drift isn't hidden as wobble.
6. A run that blows up is an error. I'm never handed a state or a report with a NaN or an infinity.
