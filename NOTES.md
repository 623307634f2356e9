# Notes

## Open questions
- **What is a person's "agreed share"?** Each outing is planned for a group size, in participants for each worker. We take the person's agreement line that permits that size, and their agreed share is one worker divided by that line's smallest group. A line for groups of 2 to 4 agrees to half a worker at most, and one for exactly 3 agrees to a third. When others leave, a charge may rise as far as that, and the provider bears the rest.
- **Does it matter why a group is small?** We assume not. A late arrival, an absence or an extra worker is treated as an early departure is. Time that is meant to be one to one needs an outing of its own.
- **Are funded hours a worker's hours, or hours of attendance?** We take them as a worker's, so three hours in a group of three use one funded hour.
- **Should claims have prices?** The spec gives none, so claims are in minutes. It names no funder either, so a coordinator passes claims on and enters the answers.

## Rules that must always hold
1. The minutes charged to participants never exceed the minutes that workers supplied.
2. Nobody pays more than their agreed share because someone else left early.
3. A rejected claim line can be resubmitted, but only one version is ever live.
4. Nobody is counted in two places at once, as a worker or as a participant.
5. No more is claimed against an agreement line than the hours that it funds.
6. A correction never leaves someone charged for more than the records support.
7. Workers never see agreements or claims, and never change each other's shifts.
