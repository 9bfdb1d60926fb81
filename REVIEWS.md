# Reviews

## 2027-01-07, of 22d077c

One bug, which is rare. Nothing else that I tried gave a wrong answer, lost a saved write or showed a secret.

### Bug: a decimal answer that equals a pooled value can be counted in the interval above it

**Input.** A study has the method `{"optimise":true}` and three linear questions.

| | Test, answer 98.2 | Test, answer 25 | Unknown |
|-|-|-|-|
| bo | 97.9, 98.0, 98.1 | 10, 20, 30 | 20, 40, 70 |
| cy | 98.3, 98.4, 98.5 | 10, 20, 30 | 5, 15, 30 |
| dee | 97.9, 98.0, 98.1 | 10, 12, 16 | 60, 80, 100 |

**The right answer.** bo and cy score the same, and their ranges for the first test mirror each other about 98.2. So their pool's middle is exactly the answer, which NOTES.md puts in the interval below. That makes theirs the best pool, and dee is cut. The program agrees if that test is given in tenths, as 982, 979 and so on, and a change of unit shouldn't change any of these figures.

| `GET S/results` | Right | What the program did |
|-|-|-|
| `cutoff_used` | 0.185786 | 0.007442 |
| Weights | 0.5, 0.5, 0 | 0.479649, 0.479649, 0.040701 |
| Estimate | 5.737101, 25.714286, 67.324415 | 5.726653, 26.483616, 78.443845 |
| Pool's intervals | 0, 1, 1, 0 | 0, 0, 2, 0 |
| Pool's calibration | 0.935778 | 0.362666 |

It doesn't need optimising. Without dee, and with no method set, the pool's calibration is again 0.362666 for 0.935778. It reaches `equal_weights` too: with one test whose answer is 98.2, and the ranges 97.9, 98.1, 98.3 and 98.1, 98.3, 98.5, both pools count it in `middle_to_high`.

It does need an exact tie. Of 240 mirrored pairs with one decimal place, 16 went wrong with answers near 36, and as many near 98 and near 1013. None did with answers below 15.

### For the owner to decide

I tried each of these. The first is new, and README.md or NOTES.md names the rest.

1. **An expert can get a colleague's sealed ranges with a lookalike copy.** bo copied ann's open study under the same title, made up an answer, invited cy and a second account, and opened it. It came first in cy's list, and only its id differed: the title, phase, role, method, questions and their ids were the same. When cy submitted there, bo closed it and read her ranges, while ann's round was still open. Should an expert be shown who coordinates a study?
2. **An expert can read a draft's questions by copying it,** though `GET S/questions` gives them 409 `not_open`. They keep the copy after they're removed. This is open question 2 in NOTES.md.
3. **An expert's copy has no answers,** though the ticket asks for them. This is open question 1. I'd keep it, since otherwise any expert could read the answers during the round.
4. **One member can stop everyone's submissions in a second.** With 256 MiB of memory, 101 copies of the largest draft took 0.7 s, and a submission to someone else's study then got 507. The owner accepted that members are trusted, but that was before copying.
5. **A coordinator can run a closed study again with a method chosen in hindsight.** With the same ranges and a cutoff of 0.4, an expert's weight went from 0.05 to 1. Nothing shows that the second study is a copy.
6. **An expert who is cut can still move the weights.** In the cutoff ticket's study without dee, at a cutoff of 0.05, eli changed one test's high from 42 to 1e15. bo's weight went from 0.11 to 0.59, and the pooled high from 59.6 to 68.3.

The limits that the owner has already accepted are as README.md says. One needle-thin miss took a weight from 0.05 to 0.99. With no cutoff, an expert who missed every test moved a pooled high to 465,074. 5,000 wrong join codes took 0.4 s. A deleted question stayed in the data's files and in a kept reply.

### What I tried

- **Figures.** I compared the results and shifts of 3,800 random studies with my own 120-digit version of the method, on both scales and with five methods. The 2,850 with whole, one-place or nine-digit values all agreed. In the rest, values spanned 24 orders of magnitude, and 23 pools were scored differently. In those that I read, a pooled value was within a last digit of the answer without equalling it, which I don't count as a bug.
- **An upgrade.** 200 studies that were closed before there were cutoffs kept every figure exactly.
- **The largest study,** in eight shapes. Results took under 0.1 s, and shifts at most 4.2 s. Other callers didn't slow them, and 16 requests for shifts at once were all answered.
- **Callers and input.** Each read as a stranger, an expert and the coordinator; copies of copies; repeated idempotency keys; odd titles, names, numbers and join codes; 1,020 copies racing for the last of 1,000 places; and paging while deleting.
- **Stored data.** A kill during copying left every acknowledged copy, and all were whole. A second server on the same data, or one on a damaged file, refuses to start. So does one on a file that was cut short after a clean stop. After a kill, it takes the cut for a torn write, logs that and starts without the later writes.

## 2027-01-08, of 78a79ca

No new bug. I looked where the review above didn't. Its bug is still open, and its input still gives 0.362666 for 0.935778.

### For the owner to decide

I saw each of these, but an owner could fairly want or accept them.

1. **A question's id can show which questions are tests.** Its first 14 hex digits are the time at which it was added. ann added three tests, waited two seconds and added two unknowns, and bo could read that gap from `GET S/questions`. The proof still holds, since the hint is in when she typed them. But entering the tests in one sitting is natural, and README.md doesn't tell a coordinator to mix them in.
2. **README.md promises too much for `idempotency-key`.** It says that a repeated write gets the first reply, but a refused one runs again. `POST S/close` got 409 `too_few_experts`, and after a second submission, the same request and key closed the study for good. Accounts' routes don't give the first reply either: a repeated join gets 409 `taken`, a login a new token, and a logout 401. I'd change the sentence, and not the program.
3. **A copy accepts old ranges for a question that has changed.** In a copy of README.md's study, ann changed the test from 11.25 cm to 112.5 mm. It kept its id, so both experts sent their old bodies, as README.md suggests, and got 200. bo's weight went from 0.90 to 0.53, and the pooled middle from 37.8 to 26.4.
4. **A leaked password or token can't be taken back.** No route changes a password, and logging out ends only the token that's sent. After ann logged in and out, her earlier token still read the test answers. README.md's limits don't mention this.
5. **An answer of 0 is a miss for an expert whose low is 0,** as NOTES.md says, even for a quantity that can't be negative. With one such test, bo's weight was 0.71 for 0, 1, 3, and 0.94 with a low of -0.001.
6. **An expert can't refuse an invitation, or leave.** One member invited bo to 1,000 drafts, which put bo's real studies on page 21 of `GET /studies`. bo got 403 for trying to leave one.
7. **A backup has to be restored with the server stopped,** and README.md says nothing of backups. I copied older files over a running server's four times. Twice it refused the next submission with 503. Twice it replied 200, and then either restarted without that submission or refused the files as damaged. When I swapped the whole folder, it acknowledged one more submission, which the restart didn't have. With the folder swapped or removed, `GET /healthz` said `ok` while submissions got 503.

### What I tried

- **Ties.** 2,000 studies of small whole numbers, on both scales and with five methods. I ran each again with its experts and questions shuffled, and most with the tests in another unit or from another origin. Every result and shift agreed to eight digits.
- **Poor and large panels.** 150 studies with up to 50 experts and 199 tests, half of them with only badly biased experts, and with figures as small as 1e-258. Each one's results, and one of its shifts, agreed to 12 digits with my own 330-digit version of the method.
- **Races with kills.** In 300 rounds, six submissions raced with those experts' removal and with closing, and in a third of them with deletion. I killed the server in 75. No acknowledged write was lost, and no refused one was counted.
- **Whether the largest shifts hold up others,** on one, two and four cores. With 40 asked for at once, some or all of those were refused or timed out. Other callers' submissions, logins, results and shifts were all answered within half a second.
- **Running out of room.** At a limit on file size, a submission got 507 and left the last one whole, and writes resumed once the limit was lifted. With memory full, closing, logging in and out, restarting and deleting all worked.
- **Releases and links.** A round that was opened before there were cutoffs closed with the right figures after an upgrade. That older release refuses today's data, and leaves it whole. Data that's reached through a link works, and a second server can't open it that way.
- **Input and the join code.** Misspelt and repeated fields, a question given twice in a sheet, names that differ in case or Unicode form, odd paths and methods, one idempotency key from three callers, and an indented sheet of 200 questions. The code reached neither the log nor the data when it was sent in a URL, as a token, as a login's name or as an idempotency key. README.md's example works, with and without a code.

I didn't try anything that takes a day or more, such as the erasing of deleted rows or the end of a session.
