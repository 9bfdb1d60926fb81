# Notes

## What must always hold

1. Low, middle and high are in order, in every expert's range and every pooled one.
2. Every test answer falls into exactly one of an expert's four intervals.
3. A study's questions, answers and method are locked when its round opens, and weights come only from those tests. A closed study never changes. Results are worked out on request, so that mending wrong arithmetic mends old studies too, and any new way of working them out has to be recorded in each study that uses it.
4. Nothing that an expert is sent, by any route and even after closing, depends on a draft's questions, on a test answer, on which questions are tests, or on another expert's ranges. Only the coordinator is shown the answers, and they see an expert's ranges only once the study has closed. Their account is never one of the study's experts.
5. Only an expert writes their own sheet, which has one range for each question, that the question's scale allows. Once they have submitted, they're counted: they stay on the panel, and their ranges can be replaced but not withdrawn.
6. A round opens with at least one test and one unknown, and closes with at least two submissions.
7. An expert who is cut has a weight of exactly 0, and what they said about the unknowns makes no difference to any figure in the results, outside `equal_weights`.
8. The figures without an expert are those that the study would have had if they'd never taken part. So the cutting, lowering and optimising start again.
9. The pool's score is finite, even where rounding makes two pooled values equal.
10. A copy is made whole or not at all, even if the server crashes. Copying changes nothing in the original, and a later change to either study, or its deletion, never reaches the other.
11. A deleted study leaves no questions or ranges in the tables.
12. Every reply that gives a study's `role` names the account that really coordinates it.
13. While a join code is set, nobody gets an account without it, or learns from joining whether a name is taken. The code never appears in a reply, the log or the stored data, though what members write, such as a name or a title, isn't searched for it.
14. Once a password has been changed, none of that account's earlier tokens works, even after a restart. A change that's refused leaves the password and the tokens alone.

## Other rules

- A study can have 50 experts and 200 questions, and a member can coordinate 1,000 studies.
- A title can have 200 characters, a question 2,000 and a unit 50. A request's body can have 64 KiB.
- A value is 0, or from 1e-100 to 1e100 in magnitude. On a log scale it has to be above 0.
- An answer that equals several pooled values is in the interval below the lowest of them.
- To anyone who isn't part of a study, it gets 404, as if it didn't exist. For a copy, that and an expert's 409 `not_open` come before the limit on studies.
- Rounding can make two pooled values equal, though an expert's never are. For the pool's information, they count as a last digit apart.
- When optimising, a tie is measured against the greatest calibration times information, and not from one cutoff to the next.
- A method's `cutoff` or `optimise` can be left out, but null gets 400.
- An invited expert who gave no ranges is left out of the scores and shifts.
- A repeated write gets its first reply exactly, so one that was kept by a release without `coordinator` lacks that field. Only the coordinator can get such a reply, and only for a day.
- An invitation needs no acceptance, and an expert isn't told who the others are.
- While a join code is set, it's checked before the name and the password. A `code` that isn't text, or isn't in a body that can be read, counts as missing.
- A join code's length is in Unicode characters, and spaces at its ends are part of it.
- A password needs 8 characters, and can have 4,096 bytes. It can't be a very common one, or the account's name.
- A new password is checked before the old one, so a request that has both wrong gets 400. It can be the same as the old one, and still ends the earlier tokens.
- A member can have any free name that has no @. A coordinator should ask each expert for theirs.
