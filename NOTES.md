# Notes

## What must always hold

1. Low, middle and high are in order, in every expert's range and every pooled one.
2. Every test answer falls into exactly one of an expert's four intervals.
3. A study's questions, answers and method are locked when its round opens, and weights come only from those tests. A closed study never changes. Results are worked out on request, so that mending wrong arithmetic mends old studies too, and any new way of working them out has to be recorded in each study that uses it.
4. Nothing that an expert is sent, by any route and even after closing, depends on a draft's questions, on a test answer, on which questions are tests, or on another expert's ranges. Only the coordinator is shown the answers, and they see an expert's ranges only once the study has closed. Their account is never one of the study's experts.
5. Only an expert writes their own sheet, which has one range for each question, that the question's scale allows. Once they have submitted, they're counted: they stay on the panel, and their ranges can be replaced but not withdrawn.
6. A round opens with at least one test and one unknown, and closes with at least two submissions.
7. An expert who is cut has a weight of exactly 0, and what they said about the unknowns makes no difference to any figure in the results, outside `equal_weights`.
8. The figures without an expert are those that the study would have had if they'd never taken part. So the cutting, lowering and optimising start again.
9. The pool's score is finite, even where rounding makes two pooled values equal.
10. A copy is made whole or not at all, even if the server crashes. Copying changes nothing in the original, and a later change to either study, or its deletion, never reaches the other.
11. A deleted study leaves no questions or ranges in the tables.
12. Every reply that gives a study's `role` names the account that really coordinates it.
13. While a join code is set, nobody gets an account without it, or learns from joining whether a name is taken. The code never appears in a reply, the log or the stored data, though what members write, such as a name or a title, isn't searched for it.
14. Once a password has been changed, none of that account's earlier tokens works, even after a restart. A change that's refused leaves the password and the tokens alone.

## Other rules

### Studies

- A study can have 50 experts and 200 questions, and a member can coordinate 1,000 studies.
- A title can have 200 characters, a question 2,000 and a unit 50, and a title or a question can't be blank. A request's body can have 64 KiB. A study's routes give 400 for a JSON field that they don't know.
- A value is 0, or from 1e-100 to 1e100 in magnitude. On a log scale it has to be above 0.
- A method's `cutoff` is from 0 to 1. It or `optimise` can be left out, but null gets 400.
- A page of `GET /studies` has 50 studies, or a `limit` of 1 to 200. Listing, creating, copying, opening and closing give the same fields as `GET S`.
- To anyone who isn't part of a study, it gets 404, as if it didn't exist. An expert who copies a draft gets 409 `not_open`. Both come before the limit on studies.
- An expert isn't told who the others are.
- A copy keeps its questions' order.

### Figures

- An invited expert who gave no ranges is left out of the scores and shifts.
- An unknown's outer intervals end beyond the values of just those who are kept. For a test, they end beyond everyone's, and the pool is scored with those same ends.
- In choosing a cutoff, two figures are equal if they're within one part in a billion. When optimising, a tie goes to the higher cutoff. It's measured against the greatest calibration times information, and not from one cutoff to the next.
- An expert's values are compared with an answer exactly. The allowance of 1e-12 is for all three pooled values, on both scales, wherever a pool is scored. An answer that equals several of them is in the interval below the lowest.
- That allowance is nothing for an answer of 0. So a pooled value is also taken to be the answer if it's within rounding of it, and the pool's probability at the answer is 5%, 50% or 95% to about 14 digits.
- A near miss within the allowance counts as a tie. A true tie can still be counted above, where the answer is tiny beside the ranges or the pool is almost flat between two camps.
- Rounding can make two pooled values equal, though an expert's never are. For the pool's information, they count as a last digit apart.

### Repeated requests

- A write gets its first reply again only for the same member, key, method, path and body, and even if its study has been deleted. A different write under a used key gets 409 `key_reused`.
- That reply is exact, so one that was kept by a release without `coordinator` lacks that field. Only the coordinator can get such a reply, and only for a day.
- Once the server's memory is half full, it doesn't keep a reply of over 2,000 bytes. A repeat of that write gets 409 `already_done`.
- A repeated join gets 409 `taken`, and a login a new token. A repeated logout or change of password gets 401, since its token has ended, so try logging in with the new password.

### Accounts

- A member can have any free name that has no @. A coordinator should ask each expert for theirs.
- While a join code is set, it's checked before the name and the password, and a missing or wrong one gets 403 `wrong_code`. A `code` that isn't text, or isn't in a body that can be read, counts as missing.
- A join code's length is in Unicode characters, and spaces at its ends are part of it. One that's too short, or empty, stops the server from starting.
- A password needs 8 characters, and can have 4,096 bytes. It can't be a very common one, or the account's name.
- A wrong old password gets 403 `bad_password`, or 429 once the account's tries are used up. The new one is checked first, and gets 400 if joining would refuse it. It can be the same as the old one, and still ends the earlier tokens.
