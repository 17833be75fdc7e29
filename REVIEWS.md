# Reviews

## 2027-01-09, of dd0963e
I called the library from a program that isn't committed. I tried 40,000 small drawn sets with
confirmations and declarations, a few hundred plans with a known truth, true declarations of only
some sources, placeholder values, odd names, renames, two unrelated sets of claims in one analysis,
and up to a million claims. Nothing panicked, every chance was from 0 to 1, every value kept a whole
vote, and I found no fault in renaming. The four bugs are all wrong answers that win by being
copied, where NOTES.md's rule 7 says that they don't.

`Plan` and `Clan` are from tests/worlds.tests. Options are the defaults, unless they're given.

### Bugs
**1. Two useless sources hand the vote to the mirrors.**
- *Input.* The subjects are 0 to 199, and the truth is "trueK". Good0, Good1 and Good2 say "slipK"
  where K ends in their own number. Mirror0 to Mirror9 all say "wrongK" where K ends in 8 or 9. Now
  add Junk0 and Junk1, which say "junk0-K" and "junk1-K" for every subject. Two directories that
  write their times in formats of their own would do the same.
- *Right answer.* All 200 are right, and the mirrors are a family, as they are without the two. This
  is SPEC.md's own example, it's in none of rule 7's limits, and NOTES.md says that a source that's
  worse than guessing is ignored.
- *What it did.* All 40 of the mirrors' mistakes win. Subject 108 is "wrong108", `favored`, with a
  chance of 1. There's no family, each mirror is rated 99.6% and each good source 70%, and the
  report has settled. Declaring the good sources first-hand doesn't help. Confirming 0 to 9 does.
- *Drawn sets.* `Plan { loners, clans: [Clan { copy_rate: 1.0 }], values: 11, subjects: 300 }` with
  four loners at 0.85 scores 99% in twenty sets. With five more at 0.05 it scores 71%, and
  independent sources are put in a family in all twenty.

**2. Claims about another town do the same, though no source or subject is shared.**
- *Input.* Take the good sources and mirrors of bug 1, without the junk. Add Far0 to Far19, which
  only mention "far0" to "far199". Source I says "slipI-K" where (K + I) % 20 is below 6, and else
  "truefarK".
- *Right answer.* All 400 are right, and the mirrors are a family. That's what the two towns get
  when they're analyzed apart. SPEC.md says that a subject that a source never mentioned counts
  neither for nor against it. NOTES.md lets such subjects move a result indirectly, but rule 7 has
  no limit for this, and each source lists half of the subjects.
- *What it did.* The mirrors' 40 mistakes win, as in bug 1, and there's no family.
- *Drawn sets.* Four sources at 85% beat ten exact copies on 99% of 200 subjects with 20 values.
  Beside another town of sixty independent sources at 95%, that's 71%, and they're accused in ten
  sets of ten. It goes the other way too, on yes or no: fifteen at 90% and one at 70% fall from 100%
  to 69% once the first of those towns is added.

**3. Confirming true values in one town undoes the confirmations in another.**
- *Input.* `wrong_values` is 1, and the truth is "yes" for an even K and "no" for an odd one. On
  subjects 0 to 999, Careful0 to Careful19 are each wrong where K % 20 is their number, and Mirror0
  to Mirror3 are all wrong where K % 7 is 0 or 1. Far0, Far1 and Far2 only mention 1,000 to 1,999,
  and source I is wrong where K / 5^I % 5 is 0. Confirm 0 to 19, and then 1,001 to 1,020 too.
- *Right answer.* Subjects 0 to 999 are all right, and the mirrors are the only family, as they are
  after the first twenty confirmations. Each source now has twenty confirmed disputes, which rule 7
  says settle it, and README.md says that more keep it settled.
- *What it did.* 280 of them are wrong, the careful sources are called a family and rated 66%, and
  the mirrors get 87%. Confirming just 1,001 to 1,005 is enough. That report hasn't settled. With 0
  to 99 and the other town's first hundred disputes confirmed, it has, and 256 are wrong.
- *Drawn sets.* Twenty sources at 95% face four exact copies, with twenty disputes confirmed, and
  another town has three sources at 80%. All of twenty sets are settled. Once twenty of the other
  town's disputes are confirmed too, or a hundred, only two are.

**4. On yes-or-no questions, ten exact copies beat a handful of ordinary sources.**
- *Input.* `wrong_values` is 1, the subjects are 0 to 242, and the truth is "yes" where K % 7 is
  below 4. Ind0 to Ind3 are each wrong where K / 3^I % 3 is 0. Copy0 to Copy9 are all wrong where K
  is below 81.
- *Right answer.* The copies are a family, and 51 answers are wrong, as with Copy0 alone. No limit
  covers this. The dissenters differ from each other, and README.md's limit 4 takes ten sources that
  are 95% right, and a small family.
- *What it did.* All 81 of the copies' mistakes win, each `favored`, and subject 0 has a chance of
  1. There's no family. Copy0 and Copy1 are `independent`, and rated 99.7%, though they're 67%
  right.
- *Drawn sets.* `Plan { loners, clans: [Clan { copy_rate: 1.0 }], values: 2, subjects: 500 }` with
  six loners at 0.7 scores 71% in twenty sets, and 88% without the copiers. With six at 0.9 it
  scores 82% in place of 99.6%, and independent sources are put in a family in fifteen sets.

### For the owner to decide
These are documented, or follow from a rule. I saw each, and each could hurt a user.
- **A rename can change a quarter of the answers.** NOTES.md says only that it "can change a
  borderline result", and README.md doesn't say so. Take seed 2 of `Plan { loners: [0.99, 0.99,
  0.99], clans: [Clan { copy_rate: 0.7 }], values: 2, subjects: 200 }`, with `wrong_values` at 1.
  Renaming "426-2" to "!" takes it from 200 right answers to 149. Six seeds of thirty have such a
  rename. Should a name be able to decide that much?
- **Two names of one directory can't be merged if one was declared to copy the other.** That's the
  open question in NOTES.md. The way round it, withdrawing, also drops the source's other originals
  without a word, and its votes then count beside theirs.
- **Inside the limits, a wrong answer looks certain.** Ten exact copies against one perfect source
  win all their 30 mistakes of 100 as `favored`, with a chance of 1. Nothing in the report tells
  that from a safe answer.
- **An undeclared digest turns a toss-up into a sure answer.** Three sources all differ on a
  subject, which is `tied` at 32%. Add a digest that always takes their majority, or else the first
  one's value. It's `independent` of all three by rule 8, and that wrong value is `favored` at
  99.9%.
- **True corrections and declarations can still do harm,** just as README.md says. Twenty
  corrections make eight independent guides a family that's rated 13%. A first-hand leaflet makes
  one guide's 98 slips win. A register that fails twenty of fifty checks is rated 96% if another
  first-hand source repeats it.
- **A declared copier decides an exact tie.** If a first-hand source says "a", and another source
  and its declared copier say "b", the answer is "b", marked `tied`. That's rule 10.
- **Some shapes take quadratic time.** Analyzing one subject with 10,000 sources and listing its
  families takes 4 s, and with 50,000 over 150 s. Merging each of 10,000 sources of twenty claims
  into the next takes 95 s, against under 1 s into one name. Declaring a chain of 20,000 takes 17 s
  if every second link comes first, which README.md doesn't mention.

## 2027-01-09, of 6e8a58e
The code is as it was for the review above, so its bugs still stand. This one looked at sources of
very different sizes, and at subjects that differ in difficulty, from a program that isn't
committed. Nothing panicked. Options are the defaults, unless they're given.

I found no fault with up to ten families at once, snapshots of one directory over time, copies that
correct some mistakes or mix several originals, mirrors with a few typos, mistakes that are all an
hour off, national mirrors against local sources, thousands of tiny independent sources, 20,000
undisputed subjects, evenly matched camps, extreme options, or README.md's two examples.

In bugs 1 and 3, the subjects are 0 to 999, the truth is "trueK", and Good0, Good1 and Good2 list
them all, and say "slipK" where K ends in their own number.

### Bugs
**1. Exact extracts of a directory win its mistakes for it, and confirming makes that worse.**
- *Input.* CityList lists every subject, and says "wrongK" where K ends in 7, 8 or 9. For each M of
  29, 31, 37 and 41, and each R below M, the source "PageM-R" repeats CityList on the subjects where
  K % M is R. That's 138 pages of 24 to 35 claims. Analyze, and then confirm 0 to 19 too.
- *Right answer.* All 1,000 are right, and CityList and its pages are a family. That's the result
  with four whole mirrors in place of the pages, or without the pages of 29. The pages hardly
  overlap each other, as in README.md's limit 5, but each overlaps its original far more than
  `min_overlap` asks, and SPEC.md says that copied votes are discounted.
- *What it did.* 132 answers are wrong. Subject 167 is "wrong167", `favored` at 99.97%. Three of its
  pages are `dependent` with CityList, and each keeps a whole vote. With the twenty confirmed, 294
  are wrong, which is every mistake that's left. There's then no family, every page is `independent`
  of CityList, CityList is rated 99% and the good sources 61%. Both reports have settled. Declaring
  the good sources first-hand doesn't help. Declaring CityList so does, or the pages its copiers.
- *Drawn sets.* Three sources at 90% and one at 70% get 8 of 1,000 wrong, with 20 values. Add 180
  pages that each repeat the last on 50 random subjects, and it's 303, and good sources are put in a
  family in 19 sets of twenty. With 60 such pages, two sets are lost, but eighteen are once twenty
  disputes are confirmed. Pages of 100 subjects did no harm.

**2. If some subjects are hard, independent sources are called a family, and lose to a few.**
- *Input.* `wrong_values` is 1, and the truth is "yes" for an even K and "no" for an odd one. Take
  `rng = random.new(0)`. For each K from 0 to 999, and within it each of S0 to S19, the source is
  right if `rng.chance(if K < 300 { 0.6 } else { 0.99 })`. Nobody copies.
- *Right answer.* There's no family, and the answers are about as good as counting the votes, which
  loses 45 and ties 35. The 300 hard subjects alone get no family and 71 wrong, so 700 subjects on
  which nearly all agree shouldn't do harm. README.md says that independent sources keep their votes
  on yes-or-no questions, and its limit 4 needs a family, or happens "now and then".
- *What it did.* Nineteen of the twenty are a family, and 141 answers are wrong, each at over 90%.
  Subject 28 is "no" at 99.8%, though fifteen say "yes". The report has settled. With 0.7 for 0.6,
  counting loses 4 and ties 7, and the report gets 111 wrong. With 200 sources at 0.6, counting
  misses one at most, and the report gets 124 wrong and has a family of 199.
- *With 400 sources,* 531 are wrong, where counting gets all right. Subject 501 is "yes", `favored`
  at 52%, by 2 sources against 398. That report hasn't settled, and lists no family.
- *Drawn sets.* Seeds 0 to 19 of the twenty sources all have a family, and 128 wrong on average,
  against 58 by counting. I saw no family with 0.8 for 0.6, or with four values.

**3. A small source that's copied whole into larger ones wins, even once its family is found.**
- *Input.* Leaflet only lists 0 to 99, and says "wrongK" where K ends in 7, 8 or 9. Big0 to Big3
  repeat all of it. On 100 to 999 they work alone, and BigI says "ownK" where K ends in I + 3.
- *Right answer.* All 1,000 are right, and the five are a family, as when there are only the first
  hundred subjects. They copy all of their original, and list no more than the good sources do, so
  no limit of rule 7 applies. It also says that twenty confirmed disputes settle most sets.
- *What it did.* All 30 of the leaflet's mistakes win with a chance of 1, there's no family, and
  it's rated 99%. Confirming 0 to 49, which has thirty disputes, finds the family, but the other 15
  mistakes still win at 99%: each Big is `dependent` with Leaflet, and keeps a whole vote. With 0 to
  89 confirmed, the last three still win. With 0 to 19, Leaflet is rated 93% and each Big 90%, yet
  only Leaflet is discounted, where README.md says that the less accurate one is. Declaring Leaflet
  first-hand settles it, and so does declaring its copiers.
- *Drawn sets.* With three sources at 90%, a leaflet at 70% and 20 values, one of its hundred
  subjects is wrong. With nine larger copies, at 85% elsewhere, it's 30. With twenty of its disputes
  confirmed, the family is found in all twenty sets, and 17 are still wrong.

**4. The claims of bug 2 take minutes, where README.md's table gives seconds.**
- *Input.* Bug 2's, with 400 sources, or with 1,000.
- *Right answer.* Under a minute. The table gives 17 s for 1,000 sources on 1,000 subjects, and they
  took 19 s here with every subject easy. Nothing is confirmed or declared.
- *What it did.* `analyze` took over three minutes for 400, and over two for each of seeds 1 to 3.
  It took eleven minutes for 1,000, with other runs on the other cores. Those answers were right,
  but 102 of the sources were put in families.

### For the owner to decide
- **A value can lose because one more source gives it.** On 100 confirmed subjects, Editor is always
  right, Gazette 80% and Feed 50%, and Editor is declared to copy Feed. On another subject, Editor
  beats Gazette at 96%. Add that Feed agrees with Editor, and Gazette wins at 67%. That follows from
  rule 10. Should the vote that's kept have the weight of the better of the two?
- **Thirty shared typos can be `independent`, with a chance of 1e-25.** Two sources of 2,000
  subjects share one section of 100, with 30 wrong values that three good sources contradict.
  Elsewhere each slips on its own tenth. The pair marks all 30 as mistakes. It's `dependent` once
  the section is confirmed, or with `wrong_values` at a million. README.md only warns of copies that
  repeat half of their original. Should copying a part be found?
- **Declared pairs take quadratic memory.** 200,000 sources of three claims take 0.3 GB, and 2.9 GB
  if every second one is declared to copy the one before. That follows from README.md's "a bit or
  two" for each original and source, but its example is 30 MB.
