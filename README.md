# Calibrated Expert Estimates

This HTTP service is for studies that need figures which nobody can measure yet, such as how far land in Jakarta will sink. It asks a panel of experts, and pools their estimates so that those who prove most reliable count for most.

A coordinator writes the questions and invites the experts. Some questions are *tests*, whose answers only the coordinator knows, and the rest are *unknowns*. Each expert privately gives a low, a middle and a high value for every question, which are their 5th, 50th and 95th percentiles. When the coordinator closes the round, the service weighs each expert by the tests, and pools a range for each unknown. It also gives the *shifts*, which show how the result would move without each expert.

## Run a study

Build the server and start it.

    stet build
    tmp/main

It listens on 127.0.0.1:8080 and keeps its data in data/. Set `HOST`, `PORT` or `DATA` to change those, and `HOSTS` to the names that it's called by.

**Set `JOIN_CODE` on any server that strangers can reach,** or anyone can join and fill it. The code needs at least 16 characters, and should be random, as from `openssl rand -hex 16`. People need it only to join, so you can restart with another, and their accounts keep working.

Now run this in another shell. A real study should have ten or more tests, since one says little about an expert.

```sh
call() { curl -s -X "$2" "127.0.0.1:8080$3" -H "Authorization: Bearer $1" ${4:+--json "$4"}; echo; }
field() { sed "s/.*\"$1\":\"\([^\"]*\)\".*/\1/"; }
account() { curl -s 127.0.0.1:8080/join -d "name=$1&password=a+long+password" --data-urlencode "code=$JOIN_CODE" | field token; }
ann=$(account ann) bo=$(account bo) cy=$(account cy)

study=/studies/$(call $ann POST /studies '{"title":"Sinking land in Jakarta"}' | field id)
known=$(call $ann POST $study/questions '{"text":"How far did the test well sink last year?","unit":"cm","answer":11.25}' | field id)
unknown=$(call $ann POST $study/questions '{"text":"How far will it sink by 2035?","unit":"cm"}' | field id)
call $ann POST $study/experts '{"name":"bo"}' >/dev/null
call $ann POST $study/experts '{"name":"cy"}' >/dev/null
call $ann POST $study/open >/dev/null

call $bo PUT $study/estimates '{"ranges":{"'$known'":{"low":9,"middle":11,"high":14},"'$unknown'":{"low":20,"middle":40,"high":70}}}' >/dev/null
call $cy PUT $study/estimates '{"ranges":{"'$known'":{"low":1,"middle":3,"high":9},"'$unknown'":{"low":5,"middle":15,"high":30}}}' >/dev/null

call $ann POST $study/close >/dev/null
call $ann GET $study/results
call $ann GET $study/shifts
```

It prints two lines of JSON, which are the results and the shifts. Here is how to read them, to six places.

- **`scores` has each expert's `weight`.** The test's answer of 11.25 was inside bo's range and above cy's, so bo weighs 0.902908 and cy 0.097092.
- **`estimates` has each unknown's `pooled` range,** which here is 9.868936, 37.809217, 69.694021. So the panel expects the land to sink about 38 cm, and is 90% sure of between 10 and 70.
- **`equal_weights` shows what a plain average would give.** Its middle is 25.714286. Compare its `pool_score` with the weighted pool's to see whether weighting helped.
- **Each of the `shifts` has the figures `without` one expert.** Without bo, the pooled range is just cy's, and the middle's `shift` is -22.809217, which is the new value minus the old.

Only the coordinator sees these, and chooses what to pass on, since exact figures can give away a test answer or an expert's ranges.

## Routes

A study goes from `draft` to `open` to `closed`. Below, S stands for `/studies/:id`. A refusal is `{error, message}`, with a `field` if one is at fault.

| Route | Who | When | What it does |
|-|-|-|-|
| `POST /join` | anyone | | Takes `{name, password, code?}`, as JSON or a form. Send the reply's `token` as a bearer token |
| `POST /login` | anyone | | Takes `{name, password}`, and gives a new token |
| `POST /logout` | member | | Ends the token that's sent |
| `POST /password` | member | | Takes `{old_password, new_password}`, ends all of the account's tokens, and gives a new one |
| `POST /studies` | member | | Takes `{title}`, and makes a draft that the caller coordinates |
| `GET /studies` | member | | Lists their studies, newest first. Takes `limit`, and the last page's `next` as `from` |
| `GET S` | coordinator, expert | | Gives its `id`, `title`, `phase` and `coordinator`, and the caller's `role` |
| `DELETE S` | coordinator | until closed | Deletes it |
| `POST S/copy` | coordinator, expert | for an expert, once open | Takes `{title}`, and makes a copy that the caller coordinates |
| `PUT S/method` | coordinator | draft | Takes `{cutoff?, optimise?}`, which default to 0 and false |
| `GET S/method` | coordinator, expert | | Gives what was set |
| `POST S/questions`, `PUT S/questions/:id` | coordinator | draft | Takes `{text, unit?, scale?, answer?}`. An `answer` makes it a test. `scale` is `linear`, or `log` if the order of magnitude is in doubt |
| `DELETE S/questions/:id` | coordinator | draft | Deletes the question |
| `GET S/questions` | coordinator, expert | for an expert, once open | Lists them, without the answers for an expert |
| `POST S/experts` | coordinator | until closed | Invites the account with this `{name}` |
| `GET S/experts` | coordinator | | Lists the panel, with `has_submitted` |
| `DELETE S/experts/:id` | coordinator | until closed | Removes an expert who hasn't submitted |
| `POST S/open` | coordinator | draft | Locks the questions, answers and method. Needs a test and an unknown |
| `PUT S/estimates` | expert | open | Takes `{ranges: {QUESTION_ID: {low, middle, high}}}` for every question, and replaces the last |
| `GET S/estimates` | expert | | Gives their own ranges |
| `POST S/close` | coordinator | open | Closes it for good. Needs two submissions |
| `GET S/results`, `GET S/shifts` | coordinator | closed | Gives the reports above |
| `GET S/experts/:id/estimates` | coordinator | closed | Gives that expert's ranges |
| `GET /healthz` | anyone | | Says that the server is up |

**Experts should check a study's id with its coordinator before they submit.** Anyone can make a study with the same title, under a name that looks the same, and read the ranges once they close it.

**If a test answer turns out to be wrong once the round has opened, start again from a copy.** It's a separate draft with the same method, questions and question ids, but no experts or ranges. Mend the answer, invite the panel and open it, and each expert can send the very body that they sent before. An expert's own copy has no answers.

**To repeat a write safely, send the same `idempotency-key` header within a day.** Only a write to `/studies` or below that succeeded gets its first reply again. One that was refused runs again, so a close that had too few submissions can later succeed. The routes for accounts always run again.

NOTES.md has the finer rules, such as the limits on sizes.

## The method

The service uses Cooke's classical model, with global weights.

- An expert's range makes four intervals, which hold 5%, 45%, 45% and 5%, spread evenly on the question's scale. The outer two end 10% beyond the span of the experts' values and any answer.
- **Calibration** says whether the test answers fell in those intervals as often as claimed. It's the p-value of a likelihood ratio test with three degrees of freedom.
- **Information** says how narrow the ranges were. It's their relative entropy against an even spread, averaged over the tests.
- **Weight** is calibration times information, as a share of the total.
- **A pooled range** is the 5th, 50th and 95th percentiles of the weighted average of the experts' distributions.
- **The pool's score** comes from pooling each test, and scoring those ranges as if an expert had given them.

An answer that equals a low, a middle or a high counts in the interval below it. Pooled values are rounded, so an answer equals one if they differ by at most 1e-12 of the answer's magnitude.

In the draft, the coordinator can choose to *cut* poorly calibrated experts, whose weight is then exactly 0.

| Method | What it does |
|-|-|
| `{}` | Cuts nobody. An expert who missed every test keeps a tiny weight, and can still move a pooled value with a vast range |
| `{"cutoff":0.05}` | Cuts each expert whose calibration is below 0.05 |
| `{"cutoff":0.05,"optimise":true}` | Tries as the cutoff each calibration that reaches 0.05, and uses the one whose pool has the greatest calibration times information |

The reports give the `cutoff_used`. If nobody reaches the cutoff, it's lowered to the best calibration, and `cutoff_met` is false. Each shift starts again without its expert, so someone who was cut may come back.

**The pool's score flatters it,** because the same tests set its weights. In 200 simulated panels, optimising narrowed the ranges, but they held 80% of the unknowns' true values, against 94% with no cutoff.

## Limits

**In a study**

- A question's id shows when it was added, so mix the tests in among the unknowns.
- An answer equal to an expert's `low` is a miss, even where nothing lower is possible, as with 0.
- A range has no least width, so one needle-thin range can win an expert nearly all of the weight, even if it misses.
- An expert who is cut still sets the ends for the tests, so their vast range on a test changes the others' weights.
- An expert can't refuse an invitation, or leave.
- A copy accepts old ranges for a question whose unit or wording has changed, so tell the experts.
- An expert keeps any copy that they've made, even if they're removed from the original.
- A coordinator is trusted not to take part under a second account. Nothing verifies a name.
- A coordinator who copies a closed study knows its ranges, and could choose a method or answers that favour someone. Nothing records that a study is a copy.

**On a server**

- Stop the server to back up or restore its data. Restoring while it runs can lose a submission that got 200.
- Members are trusted not to fill the server. Everything is in memory, and one member can store 1.6 GB of questions, which nobody else can delete. Once it's full, submissions get 507.
- Wrong join codes aren't limited, so a guesser can try thousands a second.
- Accounts can't be removed, and a forgotten password can't be reset. If a password leaks, whoever changes it first keeps the account.
- Logging in doesn't end an account's other tokens, so someone with a stolen token can hold up a change of password. After ten wrong old passwords, the account gets one try every 30 s, and they can use those up for the token's 30 days.
- A deleted study can stay for a day in the data's files, and in the replies that are kept for repeated writes.
- Results are worked out on request, so a release that mends wrong arithmetic changes closed studies' figures too.

## What's proved and what's tested

**It's proved that a study is run by its rules.** Ranges are in order, each test answer falls in exactly one of an expert's intervals, and weights come only from tests that were locked before the round opened. An expert's reads give away neither the answers nor anyone else's ranges, and a closed study never changes.

**The arithmetic is only tested.** So are the HTTP handlers, passwords and what happens in a crash.

`stet prove` checks the proofs, and `stet test --scripts` runs the tests.

### What's proved

**The method**

- Every pooled range has low ≤ middle ≤ high. For an unknown, each of those lies between the least and the greatest that the pooled experts gave for it.
- Each test answer is counted once for each expert, in the one interval that it falls in.
- What the experts say about the unknowns has no effect on their scores or weights, the cutoff or the weighted pool's score.
- An unknown is pooled from the ranges of those who aren't cut, by the reported weights. `equal_weights` uses everyone's, equally.
- Someone is always kept, and with no cutoff and no optimising, everyone is. An expert who is cut weighs 0 and keeps their other scores. What they said about the unknowns reaches no figure in the results outside `equal_weights`.
- `cutoff_met` is true just when someone reaches the study's cutoff. Without optimising, that cutoff is used if it's met, and otherwise the best calibration is. With optimising, a cutoff that's met gives way to a calibration that reaches it.

**Reading and writing a study**

- The results come from the study's stored method and questions, and from everyone on its panel who submitted. Each figure is under the right expert or question. A shift is the whole method run again on the other experts' ranges.
- A valid submission in an open round is accepted, and so is a draft's method from its coordinator. Both are saved and read back as they were sent.
- Everyone in a study, and nobody else, can read its method and `GET S`, which names its true coordinator. Just the coordinator can read its reports and others' ranges, and only once it has closed.
- Only someone who is part of a study can copy it, and only its coordinator while it's a draft. The copy is a new draft with just the original's method and questions, and making it changes no other study.
- If the server has a join code, an account is made only for a request that has it. A code has at least 16 characters.

**Secrets**

- Nothing that an expert reads of a study, even a refusal, depends on another's ranges, on the test answers, on which questions are tests, or on a draft's questions. Nor does what their copy takes.
- Until closing, the coordinator can tell who has submitted, but nothing of their ranges.

**Every change to the data,** by any route, including one that's added later. Each of these is a function in src/rules.stet, and is also checked as the server runs.

| Rule | Function |
|-|-|
| Only its coordinator changes a study | `is_by_coordinator` |
| A study only moves forward, and once closed is never changed or deleted | `moves_forward` |
| A round opens only with a test and an unknown | `opens_with_both_kinds` |
| A round closes only with two submissions or more | `closes_with_two_sheets` |
| Deleting a study removes its questions and ranges | `deletion_leaves_no_rows` |
| Only a draft's questions and answers change, and only by its coordinator | `questions_are_locked` |
| Only a draft's method changes | `method_is_locked` |
| A study doesn't grow past 200 questions | `questions_are_within_limit` |
| A panel doesn't grow past 50 experts | `panel_is_within_limit` |
| Ranges are written only by their expert, in an open round | `sheets_are_own` |
| An expert gives one range for each question, which its scale allows | `sheets_fit_questions` |
| An expert who has submitted stays on the panel | `submitters_stay` |
| Ranges are removed only with their study | `sheets_stay` |

A claim on `Study` in src/state.stet also proves that a coordinator's account is never one of its experts.

### Where the proofs stop

- They don't say how a score, a weight or a pooled value is worked out, or whether a calibration reaches a cutoff. Code that ignored the weights would still pass them.
- They don't rule out a panic or a full server, and say nothing of timing. They take the library's store and sign-in on trust.
- Apart from the rules on every change and the join code, they're about the functions that the routes call, and not the handlers or the JSON.
- Those about secrets cover the reads that src/secrets.stet lists, and not the replies to writes. They take it that a draft has no ranges. They cover one study at a time, so ranges that are sent to a copy too are shown to its coordinator when it closes.
- Those about joining don't say that the server's code comes from `JOIN_CODE`, and rely on package.stet to ban other ways to make an account.
- The rules on every change don't look at rows that an earlier release saved.
- Some things are checked on every call instead. An expert's range is in order, its values and a cutoff are within bounds, and an answer suits its scale. A calibration isn't negative, a coordinator has an account, and a study that's being scored has a test and ranges that fit its questions.

### What's only tested

- Scores and pooled values are compared with a separate 40-digit version of the method, and with the owner's worked studies. Generated studies are compared with the plain version in src/plain.tests, and pooled values on a linear scale with exact arithmetic. Nothing has been compared with published software.
- Tests show that optimising finds the best pool and lowers a cutoff that isn't met, that a pool's ties are counted in the right interval, and that its score is finite.
- They show that the handlers pass on what they're given, that other valid requests are accepted, that strangers can't see a study, and that an expert can't tell who else was invited. They also look for a secret in any reply, and for a route that mixes up two studies.
- They cover the join code's setting, logging out, changing a password and repeating a request, though not on a server that's short of memory. No code or password reaches a reply, the log or a file.
- They try crashes, disk faults and racing requests, and show that a copy is made whole or not at all, and is unaffected by its original.
- test/run.stet runs the largest study, of 50 experts and 200 questions. Its results take about 20 ms and its shifts under a second, or about 60 ms and 2 to 3 s when it's optimised.
