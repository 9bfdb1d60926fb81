# Notes

## Open questions

1. **Should logging in be able to end an account's other tokens?** Wrong old passwords at `POST /password` are limited for the whole account. So someone with a stolen token can keep guessing, and its owner then gets 429 even with the right password. An option of `POST /login` that ended the other tokens would let the owner shut them out first. For now, README.md lists this as a limit.

## What must always hold

1. Low, middle and high are in order, in every expert's range and every pooled one.
2. Weights come only from test questions whose answers were locked before the round opened.
3. Every test answer falls into exactly one of an expert's four intervals.
4. Nobody else sees an expert's ranges before the study closes, and nobody else can write them.
5. Only the coordinator is shown the test answers, in the study or by copying it, and their account is never one of the study's experts.
6. A closed study never changes.
7. The figures without an expert are those that the study would have had if they'd never taken part. So the cutting, lowering and optimising start again.
8. A stored sheet has one range for each of its study's questions, which that question's scale allows.
9. An expert who has submitted is counted. They stay on the panel, and their ranges can be replaced but not withdrawn.
10. A round opens with at least one test and one unknown, and closes with at least two submissions.
11. A deleted study leaves no questions or ranges in the tables.
12. Nothing that an expert is sent, even after closing, depends on a test answer, on which questions are tests, or on another expert's ranges.
13. While a join code is set, nobody gets an account without it, or learns from joining whether a name is taken.
14. The join code never appears in a reply, the log or the stored data. What members write, such as a name or a title, isn't searched for it.
15. A study's method never changes once its round has opened. Results are worked out on request, so that mending wrong arithmetic mends old studies too. So any new way of working them out has to be recorded in each study that uses it.
16. With no cutoff and no optimising, every figure stays as it was before there were cutoffs, in studies that had already closed too.
17. An expert who is cut has a weight of exactly 0, and what they said about the unknowns makes no difference to any figure in the results, outside `equal_weights`.
18. The pool's score is finite, even where rounding makes two pooled values equal.
19. Copying changes nothing in the original, and a later change to either study, or its deletion, never reaches the other.
20. A copy is made whole or not at all, even if the server crashes.
21. Every reply that gives a study's `role` names the account that really coordinates it.
22. An expert is never shown a draft's questions, by any route.
23. The allowance for a tie with a pooled value changes no figure where there's no such tie, and never changes an expert's own intervals.
24. Once a password has been changed, none of that account's earlier tokens works, even after a restart. A change that's refused leaves the password and the tokens alone.

## Other rules

- A study can have 50 experts and 200 questions, and a member can coordinate 1,000 studies.
- A title can have 200 characters, a question 2,000 and a unit 50. A request's body can have 64 KiB.
- A value is 0, or from 1e-100 to 1e100 in magnitude. On a log scale it has to be above 0.
- An answer that equals one of an expert's values is in the interval below it. So one equal to `low` is a miss, and one equal to `high` isn't. The same goes for the pool's, and an answer that equals several of those is below the lowest of them.
- A wrong test answer can't be mended once the round has opened. Copy the study, and mend it in the copy.
- Someone who isn't part of a study gets 404 for copying it, and an expert gets 409 `not_open` for copying a draft, even if they're at their limit of studies.
- Rounding can make two pooled values equal, though an expert's never are. For the pool's information, they count as a last digit apart.
- When optimising, a tie is measured against the greatest calibration times information, and not from one cutoff to the next.
- A method's `cutoff` or `optimise` can be left out, but null gets 400.
- An invited expert who gave no ranges is left out of the scores and shifts.
- To anyone who isn't part of a study, it gets 404, as if it didn't exist.
- A repeated write gets its first reply exactly, so one that was kept by a release without `coordinator` lacks that field. Only the coordinator can get such a reply, and only for a day.
- An invitation needs no acceptance, and an expert isn't told who the others are.
- While a join code is set, it's checked before the name and the password. A `code` that isn't text, or isn't in a body that can be read, counts as missing.
- A join code's length is in Unicode characters, and spaces at its ends are part of it.
- A password needs 8 characters, and can have 4,096 bytes. It can't be a very common one, or the account's name.
- A new password is checked before the old one, so a request that has both wrong gets 400. It can be the same as the old one, and still ends the earlier tokens.
- A member can have any free name that has no @. A coordinator should ask each expert for theirs.
