# Calibrated Expert Estimates

An HTTP service that pools experts' sealed ranges for unknown quantities, weighting each expert by how well their ranges captured answers that the study already knew.

A coordinator writes the questions, some of them tests with known answers, and invites experts. Once the round opens, each expert privately gives a low, a middle and a high value for every question: their 5th, 50th and 95th percentiles. Closing the round gives the coordinator the scores, the pooled ranges, the pool's own score, and how those shift when any one expert is removed. The coordinator chooses what to pass on, since exact figures can give away a test answer or an expert's ranges.

## Run it

    stet build
    tmp/main

It listens on 127.0.0.1:8080 and keeps its data in data/. Set `HOST`, `PORT` or `DATA` to change those, and `HOSTS` to the names that it's called by.

**Set `JOIN_CODE` on any server that strangers can reach,** or anyone can join and fill it. Pass the code to the people you trust, who need it only to join. It has to have at least 16 characters, or the server won't start. Make it random, as with `openssl rand -hex 16`. To change it, restart with another. Accounts that already exist keep working, whoever made them.

This runs a tiny study, from another shell. A real one should have ten or more tests, since a few say little about an expert.

```sh
call() { curl -s -X "$2" "127.0.0.1:8080$3" -H "Authorization: Bearer $1" ${4:+--json "$4"}; echo; }
field() { sed "s/.*\"$1\":\"\([^\"]*\)\".*/\1/"; }
account() { curl -s 127.0.0.1:8080/join -d "name=$1&password=a+long+password" --data-urlencode "code=$JOIN_CODE" | field token; }
ann=$(account ann) bo=$(account bo) cy=$(account cy)

study=/studies/$(call $ann POST /studies '{"title":"Sinking land in Jakarta"}' | field id)
known=$(call $ann POST $study/questions '{"text":"How far did the test well sink last year?","unit":"cm","answer":11.25}' | field id)
unknown=$(call $ann POST $study/questions '{"text":"How far will it sink by 2035?","unit":"cm"}' | field id)
call $ann POST $study/experts '{"name":"bo"}'
call $ann POST $study/experts '{"name":"cy"}'
call $ann POST $study/open

call $bo PUT $study/estimates '{"ranges":{"'$known'":{"low":9,"middle":11,"high":14},"'$unknown'":{"low":20,"middle":40,"high":70}}}'
call $cy PUT $study/estimates '{"ranges":{"'$known'":{"low":1,"middle":3,"high":9},"'$unknown'":{"low":5,"middle":15,"high":30}}}'

call $ann POST $study/close
call $ann GET $study/results
call $ann GET $study/shifts
```

## Routes

A study goes from `draft` to `open` to `closed`. Below, S stands for `/studies/:id`.

| Route | Who | When | Body or reply |
|-|-|-|-|
| `POST /join` | anyone, with the join code if one is set | | `{name, password, code?}`, as JSON or a form. A missing or wrong code gets 403 `wrong_code`. Send the reply's `token` as a bearer token |
| `POST /login` | anyone | | `{name, password}`. The reply has a new `token` |
| `POST /logout` | any member | | Ends the token that's sent |
| `POST /password` | any member | | `{old_password, new_password}`, as JSON. Ends all of the account's tokens, and replies as `POST /login` does, with a new one. A wrong old password gets 403 `bad_password`, and a new one that joining would refuse gets 400 |
| `POST /studies` | any member | | `{title}`. The caller is its coordinator |
| `GET /studies` | any member | | Their studies, newest first. Takes `limit`, and the last page's `next` as `from` |
| `GET S` | coordinator, expert | | Its `id`, `title` and `phase`, the caller's `role`, and the name of its `coordinator`. Creating, copying, opening, closing and listing give the same fields |
| `DELETE S` | coordinator | until closed | |
| `POST S/copy` | coordinator, expert | for an expert, once open | `{title}`. Makes a new draft that the caller coordinates, and replies as `POST /studies` does |
| `PUT S/method` | coordinator | draft | `{cutoff?, optimise?}`: a number from 0 to 1, and true or false. One that's left out becomes 0 or false, as in a new study |
| `GET S/method` | coordinator, expert | | What was set, and never what came of it |
| `POST S/questions`, `PUT S/questions/:id` | coordinator | draft | `{text, unit?, scale?, answer?}`. An `answer` makes it a test. `scale` is `linear`, or `log` if the order of magnitude is in doubt |
| `DELETE S/questions/:id` | coordinator | draft | |
| `GET S/questions` | coordinator, expert | for an expert, once open | An expert isn't shown the answers |
| `POST S/experts` | coordinator | until closed | `{name}` of an account |
| `GET S/experts` | coordinator | | Each expert, with `has_submitted` |
| `DELETE S/experts/:id` | coordinator | until they submit, or it closes | |
| `POST S/open` | coordinator | draft | Needs a test and an unknown. It locks the questions, their answers and the method |
| `PUT S/estimates` | expert | open | `{ranges: {QUESTION_ID: {low, middle, high}}}`, for every question. It replaces the last |
| `GET S/estimates` | expert | | Their own ranges |
| `POST S/close` | coordinator | open | Needs two submissions, and is final |
| `GET S/results` | coordinator | closed | `scores`, `estimates` for the unknowns, `cutoff_used`, `cutoff_met`, `pool_score`, and `equal_weights` with its own `pool_score` and `estimates` |
| `GET S/shifts` | coordinator | closed | For each expert, all of that without them, except `equal_weights`. A `shift` is the new value minus the old |
| `GET S/experts/:id/estimates` | coordinator | closed | That expert's ranges |
| `GET /healthz` | anyone | | |

A refusal is `{error, message}`, with a `field` if one is at fault.

**Experts: before you submit, check the study's id with its coordinator.** Anyone can make a study with the same title, and one name can look just like another. Whoever coordinates it can read your ranges once they close it.

### Repeating a request

**Only a write to `/studies`, or a path below it, that succeeded gets its first reply again.** The same member has to send the same `idempotency-key` header, method, path and body, within a day. It isn't done again, and gets that reply even if its study has been deleted.

- **A write that was refused runs again,** and may then succeed. So a close that got 409 `too_few_experts` can later close the study for good, under the same key.
- **Joining, logging in, logging out and changing a password always run again.** A repeated join gets 409 `taken`, and a login gets a new token. The other two get 401, since their token has ended. If the reply to a change of password is lost, try logging in with the new one.
- A different write to a study under a used key gets 409 `key_reused`.
- Once the server's memory is half full, it doesn't keep a reply of over 2,000 bytes. A repeat of that write gets 409 `already_done`.

### Copying a study

A copy has the original's method and questions, in the same order and with the same ids, but no experts or ranges. From then on it's an ordinary draft, and neither study affects the other.

**If a test answer turns out to be wrong once the round has opened, start again from a copy.** Mend the answer there, invite the panel and open it. Each expert can send the very body that they sent before. Then delete the original, if it hasn't closed.

**An expert's copy has no answers,** since those are the coordinator's secret, and so is which questions are tests. Every question is an unknown until they give it an answer of their own. **They can't copy a draft,** and get 409 `not_open`, since that would give them time to look up the tests.

## The method

It's Cooke's classical model, with global weights.

- **Distribution.** A range has four intervals, which hold 5%, 45%, 45% and 5%, spread evenly on the question's scale. The outer two end 10% beyond the span of the experts' values and any answer. For an unknown, that leaves out the experts who are cut. For a test, it has everyone.
- **Calibration** is the p-value of how many test answers fell in each interval, by the likelihood ratio test with three degrees of freedom.
- **Information** is the distribution's relative entropy against an even spread between those ends, averaged over the tests. Narrower ranges score higher.
- **Weight** is calibration times information, as a share of the total of those who are kept. An expert who is cut keeps their other scores, but their weight is exactly 0.
- **The pooled range** is the 5th, 50th and 95th percentiles of the weighted average of the distributions.
- **The pool's score** comes from pooling each test, with the same ends as the experts had for it, and scoring those ranges as if an expert had given them.
- **Equal weights** is a pool that weighs everyone who submitted equally, and cuts nobody. Compare the two scores to see whether weighting beat a plain average.

### Ties

A test answer that equals a low, a middle or a high is counted in the interval below it. An expert's values are compared with it exactly. Pooled values are rounded, so **an answer equals a pooled value if they differ by at most 1e-12 of the answer's magnitude.** That goes for all three values, on both scales, wherever a pool is scored: the results, `equal_weights`, optimising and the shifts.

The rule can't tell every tie from a near miss. An answer that really is that little above a pooled value counts as equal to it. And a true tie can still be counted above, if rounding moves the pooled value further than that, as it may where the answer is tiny beside the ranges, or the pool is almost flat between two camps. The rule allows an answer of 0 no difference at all. It helps there that a pooled value is taken to be exactly the answer if it's within rounding of it, and the pool's probability at the answer is 5%, 50% or 95% to about 14 digits.

### Choosing a cutoff

The coordinator chooses in the draft, and the choice is locked when the round opens, before anyone can know whom it favours.

| Method | What it does |
|-|-|
| `{}` | Cuts nobody. An expert who missed every test keeps a tiny weight, and can still move a pooled value with a vast range |
| `{"cutoff":0.05}` | Cuts each expert whose calibration is below 0.05. What they said about the unknowns then counts only in `equal_weights`, and in a shift that brings them back |
| `{"cutoff":0.05,"optimise":true}` | Tries as the cutoff each calibration that reaches 0.05, and uses the one whose pool has the greatest calibration times information. A tie goes to the higher cutoff |

If nobody reaches the cutoff, it's lowered to the panel's best calibration, and `cutoff_met` is false. `cutoff_used` is the study's cutoff, or the lowered or optimised one. In these comparisons, figures within one part in a billion of each other are equal. Each shift starts again without its expert, so someone who was cut may come back.

**The pool's score flatters it,** because the pool is scored on the same tests that set its weights, and most of all when it's optimised. In 200 simulated panels, optimising narrowed the ranges, but they held 80% of the unknowns' true values, against 94% with no cutoff.

## Limits

- **A range has no least width,** as in the classical model. One needle-thin range can win an expert nearly all of the weight, even if it misses.
- **An expert who is cut still sets the ends for the tests.** So a vast range on a test changes everyone's information, and with it the weights.
- **Wrong join codes aren't limited.** A guesser can try thousands a second, so a random code is safe, but a phrase about the study may not be.
- **A forgotten password can't be reset.** So if a password leaks, whoever changes it first keeps the account.
- **Someone with a stolen token can hold up a change of password.** After ten wrong old passwords, the account gets one try every 30 s, from any address, and the rest get 429. They can keep using those up until the token expires, 30 days after its login.
- **Accounts can't be removed.** A stranger who joined before the code was set, or while it had leaked, keeps their account and their studies.
- **Members are trusted not to fill the server.** Everything is in memory, and one member's quotas allow 1.6 GB of questions, which nobody else can delete. By copying, that takes only about 1,200 requests. Once it's full, submissions get 507.
- **A coordinator is trusted not to take part under a second account,** with which the answers would win them most of the weight. Nothing verifies a name, and one can look just like another.
- **A coordinator who repeats a closed study knows the last round's ranges.** If the panel sends the same ones, the copy's method and answers could be chosen to favour someone. Nothing records that a study is a copy.
- **An expert keeps any copy that they've made,** even if they're removed from the original.
- **Deleting a study doesn't erase it at once.** Its rows go, but can stay in the data's files for a day. So can the kept replies to writes that had an `idempotency-key`, which give a caller back the question or ranges that they sent.
- **Results are worked out on request, and aren't stored.** A release that mends wrong arithmetic changes closed studies' figures too. A new way of working them out must never reach a study whose round has opened.

## What's proved

**The method**

- Every pooled range has low ≤ middle ≤ high. For an unknown, the pooled low is between the least and the greatest low of the experts in the pool. The same goes for the middle and the high.
- A test answer falls in exactly one of an expert's four intervals, and each test is counted once, in that interval. Which of the pool's intervals it falls in is only tested.
- What the experts say about the unknowns has no effect on any score or weight, on the cutoff that's used, or on the weighted pool's score.
- Pooling an unknown starts from the kept experts' ranges for it, and the weights that are reported. For `equal_weights`, it starts from everyone's ranges, with the same weight for each.

**The cutoff.** An expert is kept if their calibration reaches the cutoff that's used, and is otherwise cut. That comparison is only tested, and these rules rely on it.

- An expert who is cut has a weight of exactly 0, and their other scores are as they'd be with no cutoff. What they said about the unknowns makes no difference to any figure in the results, outside `equal_weights`.
- Someone is always kept. With no cutoff and no optimising, everyone is.
- `cutoff_met` is true just when someone reaches the study's cutoff.
- Without optimising, the cutoff used is the study's if it's met, and the best calibration if it isn't.
- With optimising, if the study's cutoff is met, the one used is an expert's calibration that reaches it. That it gives the best pool is only tested, and so is lowering a cutoff that isn't met.

**The reports**

- The results are the figures for that study's stored method and questions, and for everyone on its panel who submitted. Each score is under its expert, and each unknown has its own pooled range.
- The figures without an expert are those of the whole method on the other experts' ranges, with the cutoff chosen afresh, and each shift is the new value minus the old.
- Everyone in a study, and nobody else, can read its summary at `GET S`, which has the name of the account that coordinates it. That name is only tested in the list, and in the replies to writes.
- A draft's coordinator can set its method, and it's saved as they sent it. Everyone in the study, and nobody else, can read it.
- A submission is saved with each range under the question that it was sent for. Reading an expert's ranges gives that expert's, under the same questions.
- An expert in an open round may submit, if they give a valid range for each question and for no other.
- A closed study's coordinator may read its results, its shifts and each expert's ranges.

**Copying**

- Only someone who is part of a study can copy it, and only its coordinator while it's a draft. The copy is a new draft of theirs, with the title that they gave, the original's method and no experts.
- It gets just the original's questions, each with its id, text, unit and scale. The coordinator's copy has their answers, and an expert's has none.
- Making it changes no other study or question, and adds or changes no ranges. That a valid request gets its copy is only tested, and so is that later changes never reach the other study.

**Every route, including any that's added later.** These hold for as long as the study exists, and its coordinator can delete it until it closes.

- Only its coordinator changes a study or its questions, and their account is never one of its experts. Nothing stops a person from having two accounts.
- A round opens only with a test and an unknown, and its questions, answers and method never change after that.
- Ranges are written only by their expert, in an open round. There's one for each question, and that question's scale allows it.
- An expert who has submitted stays on the panel, and their ranges aren't removed.
- A round closes only with two submissions or more, and a closed study is never changed or deleted.
- A study doesn't grow past 50 experts or 200 questions.
- Deleting a study removes all of its questions and ranges. They can stay for a day in the data's files and in kept replies (see Limits), and any copy keeps its own questions.

**Secrets.** These cover one study at a time. An expert who sends the same ranges to a copy shows them to the copy's coordinator when it closes, even if the original is still open.

- Nothing that an expert reads of a study depends on what another submitted, even after closing. That includes refusals.
- Until closing, the coordinator can tell who has submitted, but nothing of their ranges.
- Nothing that anyone but the coordinator reads of a study depends on the test answers, or on which questions are tests.
- Nothing that anyone but the coordinator reads of a draft depends on its questions. This takes it that a draft has no ranges, as the rules on routes ensure.
- An expert's copy takes nothing that depends on those secrets.
- Results and shifts are for the coordinator alone, and can't be read before closing.

**Joining**

- An account is made only after the check of the join code has passed. If the server has a code, that check passes just when the request's `code` equals it. If it has none, it always passes.
- A server's code has at least 16 characters.

**Where the proofs stop**

- They don't rule out a panic, and they say nothing of timing. They take the library's store and sign-in on trust.
- They say who may do something, and not that the server has room for it. A full server refuses even a valid submission, with 507.
- They don't say how a calibration, an information score, a kept expert's weight, a pooled value or the pool's score is worked out. Code that ignored the weights, or used another expert's information, would still pass them.
- Those about reports, copying and secrets are about the functions that the routes call, and not the handlers or the JSON. Those about secrets cover the reads that src/secrets.stet lists, and not the reply to any write, such as copying.
- They don't say that a study's questions, its panel and its entry in the list are hidden from those who aren't part of it. That's only tested.
- Those about joining don't say that the server's code is the one in `JOIN_CODE`, or that it has one whenever that's set. They rely on package.stet to ban each of the library's other ways to make an account.
- The rules on routes are about each change, and don't look at rows that an earlier release saved.

## What's checked as it runs

- The rules in `State.rules`, at each change, though they're proved too.
- An expert's low < middle < high, whenever a range is read or made, that an answer on a log scale is above 0, and that a cutoff is from 0 to 1.
- That a study's coordinator has an account, whenever they're named.
- That an expert's calibration is a number, and isn't negative.
- That a study has a test, and sheets that fit its questions, whenever its figures are worked out. The rules above are meant to ensure that, but it isn't proved from them.

## What's only tested

- The figures themselves. Experts' scores and pooled values are compared with numbers from a separate 40-digit version of the method, and cutoffs and the pool's score with the owner's worked studies. Generated studies go through the routes, with generated methods, and their results and shifts are compared with the plain version in src/plain.tests. On a linear scale, pooled values are checked to 12 digits against exact arithmetic, for ranges and weights of any size. Nothing has been compared with published software.
- That an answer that ties with a pooled value is counted below it, for generated units and origins on both scales.
- That the pool's score is finite, and that a study with no method set has the same figures as before there were cutoffs.
- That the handlers pass on what they're sent, and reply with what they're given, and that the other valid requests are accepted.
- That no write, and no read of another study, gives a secret away, and that no route mixes up two studies.
- That an expert can't tell who else was invited.
- That `JOIN_CODE` sets the code, that a short or empty one stops the server, and that the code reaches no reply, log or file.
- That a new password ends the old one and every earlier token, even with a crash, a restart, or a login or another change at the same time. That it has to meet joining's rules, and reaches no reply, log or file.
- Which repeated requests get their first reply again, on a server that has memory to spare.
- Crashes, disk faults, and requests that race with opening, closing, copying or removing an expert. That includes a copy's being made whole or not at all.
- The largest study, of 50 experts and 200 questions. Its results take about 20 ms, and its shifts under a second. Optimised, with 199 tests, they take about 60 ms and 2 s. Copying it takes about 10 ms.
