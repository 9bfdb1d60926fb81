# Notes

## Open questions

SPEC.md is a brief, which reads as Cooke's classical model. Where it's silent, this is what was decided.

- **What do low, middle and high claim?** The 5th, 50th and 95th percentiles, in every study.
- **May two of an expert's values be equal?** No. An interval with no width would be infinitely narrow, and would take all of the weight.
- **Which interval has an answer that equals one of the values?** The one below it. So an answer equal to `low` is a miss, and one equal to `high` isn't.
- **When is a test answer locked?** Opening the round locks every question and answer, in the same change. A wrong answer can't be mended after that: delete the study and start again.
- **Should a poorly calibrated expert be cut off?** The classical model can drop those under a threshold. SPEC.md names none, so everyone keeps some weight, however little.
- **Who sees what after closing?** The coordinator sees everything. An expert sees the pooled ranges and their own score, and is never shown a test answer. But a score hints at the answers, and a small panel's pool hints at the others' ranges.
- **May an expert skip a question?** No, since skipping the hard test questions would raise their weight.

## What must always hold

1. Low, middle and high are in order, in every expert's range and every pooled one.
2. Weights come only from test questions whose answers were locked before the round opened.
3. Every test answer falls into exactly one of an expert's four intervals.
4. Nobody else sees an expert's ranges before the study closes, and nobody else can write them.
5. Only the coordinator is shown the test answers, and the coordinator is never one of the study's experts.
6. A closed study never changes.
7. The result without an expert is the one that the study would have had if they'd never taken part.
8. A stored sheet has one range for each of its study's questions, which that question's scale allows.
9. An expert who has submitted is counted. They stay on the panel, and their ranges can be replaced but not withdrawn.
10. A round opens with at least one test and one unknown, and closes with at least two submissions.
11. A deleted study leaves no questions or ranges behind.

## Other rules

- A study can have 50 experts and 200 questions, and a member can coordinate 1,000 studies.
- A title can have 200 characters, a question 2,000 and a unit 50. A request's body can have 64 KiB.
- A value is 0, or from 1e-100 to 1e100 in magnitude. On a log scale it has to be above 0.
- Rounding can make two pooled values equal, though an expert's never are.
- An invited expert who gave no ranges is left out of the scores and shifts, and can still read the pooled ranges.
- To anyone who isn't part of a study, it gets 404, as if it didn't exist.
- An invitation needs no acceptance, and an expert isn't told who the others are.
- Anyone can join under any free name that has no @. Nothing verifies a name, so a coordinator should ask each expert for theirs. Accounts can't be deleted.
- Results are worked out on request from the closed study, and aren't stored. So a release that changes the method would change old studies' results too.
