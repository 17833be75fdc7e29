# Reviews

## 2027-01-09, of dd0963e
I called the library from a program that isn't committed. I tried 40,000 small drawn sets with
confirmations and declarations, a few hundred plans with a known truth, true declarations of only
some sources, placeholder values, odd names, renames, two unrelated sets of claims in one analysis,
and up to a million claims. Nothing panicked, every chance was from 0 to 1, every value kept a whole
vote, and I found no fault in renaming. The four bugs are all wrong answers that win by being
copied, where NOTES.md's rule 7 says that they don't.

`Plan` and `Clan` are from tests/worlds.tests. Options are the defaults, unless they're given.

### Bugs
**1. Two useless sources hand the vote to the mirrors.**
- *Input.* The subjects are 0 to 199, and the truth is "trueK". Good0, Good1 and Good2 say "slipK"
  where K ends in their own number. Mirror0 to Mirror9 all say "wrongK" where K ends in 8 or 9. Now
  add Junk0 and Junk1, which say "junk0-K" and "junk1-K" for every subject. Two directories that
  write their times in formats of their own would do the same.
- *Right answer.* All 200 are right, and the mirrors are a family, as they are without the two. This
  is SPEC.md's own example, it's in none of rule 7's limits, and NOTES.md says that a source that's
  worse than guessing is ignored.
- *What it did.* All 40 of the mirrors' mistakes win. Subject 108 is "wrong108", `favored`, with a
  chance of 1. There's no family, each mirror is rated 99.6% and each good source 70%, and the
  report has settled. Declaring the good sources first-hand doesn't help. Confirming 0 to 9 does.
- *Drawn sets.* `Plan { loners, clans: [Clan { copy_rate: 1.0 }], values: 11, subjects: 300 }` with
  four loners at 0.85 scores 99% in twenty sets. With five more at 0.05 it scores 71%, and
  independent sources are put in a family in all twenty.

**2. Claims about another town do the same, though no source or subject is shared.**
- *Input.* Take the good sources and mirrors of bug 1, without the junk. Add Far0 to Far19, which
  only mention "far0" to "far199". Source I says "slipI-K" where (K + I) % 20 is below 6, and else
  "truefarK".
- *Right answer.* All 400 are right, and the mirrors are a family. That's what the two towns get
  when they're analyzed apart. SPEC.md says that a subject that a source never mentioned counts
  neither for nor against it. NOTES.md lets such subjects move a result indirectly, but rule 7 has
  no limit for this, and each source lists half of the subjects.
- *What it did.* The mirrors' 40 mistakes win, as in bug 1, and there's no family.
- *Drawn sets.* Four sources at 85% beat ten exact copies on 99% of 200 subjects with 20 values.
  Beside another town of sixty independent sources at 95%, that's 71%, and they're accused in ten
  sets of ten. It goes the other way too, on yes or no: fifteen at 90% and one at 70% fall from 100%
  to 69% once the first of those towns is added.

**3. Confirming true values in one town undoes the confirmations in another.**
- *Input.* `wrong_values` is 1, and the truth is "yes" for an even K and "no" for an odd one. On
  subjects 0 to 999, Careful0 to Careful19 are each wrong where K % 20 is their number, and Mirror0
  to Mirror3 are all wrong where K % 7 is 0 or 1. Far0, Far1 and Far2 only mention 1,000 to 1,999,
  and source I is wrong where K / 5^I % 5 is 0. Confirm 0 to 19, and then 1,001 to 1,020 too.
- *Right answer.* Subjects 0 to 999 are all right, and the mirrors are the only family, as they are
  after the first twenty confirmations. Each source now has twenty confirmed disputes, which rule 7
  says settle it, and README.md says that more keep it settled.
- *What it did.* 280 of them are wrong, the careful sources are called a family and rated 66%, and
  the mirrors get 87%. Confirming just 1,001 to 1,005 is enough. That report hasn't settled. With 0
  to 99 and the other town's first hundred disputes confirmed, it has, and 256 are wrong.
- *Drawn sets.* Twenty sources at 95% face four exact copies, with twenty disputes confirmed, and
  another town has three sources at 80%. All of twenty sets are settled. Once twenty of the other
  town's disputes are confirmed too, or a hundred, only two are.

**4. On yes-or-no questions, ten exact copies beat a handful of ordinary sources.**
- *Input.* `wrong_values` is 1, the subjects are 0 to 242, and the truth is "yes" where K % 7 is
  below 4. Ind0 to Ind3 are each wrong where K / 3^I % 3 is 0. Copy0 to Copy9 are all wrong where K
  is below 81.
- *Right answer.* The copies are a family, and 51 answers are wrong, as with Copy0 alone. No limit
  covers this. The dissenters differ from each other, and README.md's limit 4 takes ten sources that
  are 95% right, and a small family.
- *What it did.* All 81 of the copies' mistakes win, each `favored`, and subject 0 has a chance of
  1. There's no family. Copy0 and Copy1 are `independent`, and rated 99.7%, though they're 67%
  right.
- *Drawn sets.* `Plan { loners, clans: [Clan { copy_rate: 1.0 }], values: 2, subjects: 500 }` with
  six loners at 0.7 scores 71% in twenty sets, and 88% without the copiers. With six at 0.9 it
  scores 82% in place of 99.6%, and independent sources are put in a family in fifteen sets.

### For the owner to decide
These are documented, or follow from a rule. I saw each, and each could hurt a user.
- **A rename can change a quarter of the answers.** NOTES.md says only that it "can change a
  borderline result", and README.md doesn't say so. Take seed 2 of `Plan { loners: [0.99, 0.99,
  0.99], clans: [Clan { copy_rate: 0.7 }], values: 2, subjects: 200 }`, with `wrong_values` at 1.
  Renaming "426-2" to "!" takes it from 200 right answers to 149. Six seeds of thirty have such a
  rename. Should a name be able to decide that much?
- **Two names of one directory can't be merged if one was declared to copy the other.** That's the
  open question in NOTES.md. The way round it, withdrawing, also drops the source's other originals
  without a word, and its votes then count beside theirs.
- **Inside the limits, a wrong answer looks certain.** Ten exact copies against one perfect source
  win all their 30 mistakes of 100 as `favored`, with a chance of 1. Nothing in the report tells
  that from a safe answer.
- **An undeclared digest turns a toss-up into a sure answer.** Three sources all differ on a
  subject, which is `tied` at 32%. Add a digest that always takes their majority, or else the first
  one's value. It's `independent` of all three by rule 8, and that wrong value is `favored` at
  99.9%.
- **True corrections and declarations can still do harm,** just as README.md says. Twenty
  corrections make eight independent guides a family that's rated 13%. A first-hand leaflet makes
  one guide's 98 slips win. A register that fails twenty of fifty checks is rated 96% if another
  first-hand source repeats it.
- **A declared copier decides an exact tie.** If a first-hand source says "a", and another source
  and its declared copier say "b", the answer is "b", marked `tied`. That's rule 10.
- **Some shapes take quadratic time.** Analyzing one subject with 10,000 sources and listing its
  families takes 4 s, and with 50,000 over 150 s. Merging each of 10,000 sources of twenty claims
  into the next takes 95 s, against under 1 s into one name. Declaring a chain of 20,000 takes 17 s
  if every second link comes first, which README.md doesn't mention.
