# Notes

## Open questions

These can each hurt a study today, and need the owner's decision.

- **Should experts be shown exact figures after closing?** They see the pooled ranges and their own score, to every digit. With two experts, one can work out the other's ranges for the unknowns: in README.md's example, cy gets bo's 20, 40 and 70 exactly. If one expert has nearly all of the weight, the pool is their range. With one test, an information score can give its exact answer. The alternative is to show results only to the coordinator, who then chooses what to share.
- **Should a poorly calibrated expert be cut off?** SPEC.md names no threshold, so everyone keeps some weight, and a tiny weight on a vast range still moves the pool. Beside a good expert's 20, 40 and 70, one who missed all ten tests and gave 1e15, 2e15 and 3e15 takes the pooled high to 344,284. The shifts show it. The classical model's alternative is to drop those under a threshold.
- **Should there be a limit on how narrow a range may be?** Information has none. Of two experts who agreed on nine tests, the one who gave 7, 7.000001 and 7.000002 for the tenth, and missed it, got 95% of the weight. The alternative is a least width for each question, which the coordinator would set.
- **Who may join?** Anyone can, under any free name, and nothing verifies it. So a coordinator can invite a second account of their own, even after opening, and use the answers to take nearly all of the weight. A name can also look just like another's. The alternative is accounts that an administrator gives out.
- **Who may store how much?** Everything is in memory, and one member's limits allow 1.6 GB of questions. One account filled a 256 MB server in under a minute, and then an expert's submission got 507. Nobody else can delete its studies. A lower quota would only help if joining were restricted too.
- **Does deleting a study have to erase it at once?** Its rows go at once, but can stay in the data's files for a day. So do the replies to writes that had an `idempotency-key`: whoever repeats such a write is told again that it was saved, and gets back the question or ranges that they sent. The alternative is not to keep those replies, so that every repeat gets 409.
- **Should closing store the results?** They're worked out on request, so a release that changes the arithmetic changes old studies' figures too. Storing them would keep published figures as they were, along with any mistake in them.

SPEC.md is a brief, which reads as Cooke's classical model. Where else it's silent, this is what was decided.

- **What do low, middle and high claim?** The 5th, 50th and 95th percentiles, in every study.
- **May two of an expert's values be equal?** No. An interval with no width would be infinitely narrow, and would take all of the weight.
- **Which interval has an answer that equals one of the values?** The one below it. So an answer equal to `low` is a miss, and one equal to `high` isn't.
- **When is a test answer locked?** Opening the round locks every question and answer, in the same change. A wrong answer can't be mended after that: delete the study and start again.
- **Who sees what after closing?** The coordinator sees everything. An expert sees the pooled ranges and their own score, and is never shown a test answer.
- **May an expert skip a question?** No, since skipping the hard test questions would raise their weight.

## What must always hold

1. Low, middle and high are in order, in every expert's range and every pooled one.
2. Weights come only from test questions whose answers were locked before the round opened.
3. Every test answer falls into exactly one of an expert's four intervals.
4. Nobody else sees an expert's ranges before the study closes, and nobody else can write them.
5. Only the coordinator is shown the test answers, and their account is never one of the study's experts.
6. A closed study never changes.
7. The result without an expert is the one that the study would have had if they'd never taken part.
8. A stored sheet has one range for each of its study's questions, which that question's scale allows.
9. An expert who has submitted is counted. They stay on the panel, and their ranges can be replaced but not withdrawn.
10. A round opens with at least one test and one unknown, and closes with at least two submissions.
11. A deleted study leaves no questions or ranges in the tables.

## Other rules

- A study can have 50 experts and 200 questions, and a member can coordinate 1,000 studies.
- A title can have 200 characters, a question 2,000 and a unit 50. A request's body can have 64 KiB.
- A value is 0, or from 1e-100 to 1e100 in magnitude. On a log scale it has to be above 0.
- Rounding can make two pooled values equal, though an expert's never are.
- An invited expert who gave no ranges is left out of the scores and shifts, and can still read the pooled ranges.
- To anyone who isn't part of a study, it gets 404, as if it didn't exist.
- An invitation needs no acceptance, and an expert isn't told who the others are.
- Anyone can join under any free name that has no @. A coordinator should ask each expert for theirs. Accounts can't be deleted.
