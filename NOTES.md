# Notes
README.md explains the terms, such as *kin*, *opposed*, *common mistake* and *group*.

## Rules that must always hold
1. **Confirmed values.** A value that I confirmed is the answer, however many sources say otherwise.
   A wrong value that two sources share on that subject is always marked as a mistake, and counts as
   evidence.
2. **Other answers.** Any other answer is a value that some source really gave for that subject. It
   never has fewer sources than another value with exactly the same chance, counting declared
   copiers too.
3. **Unmentioned subjects.** A subject that a source never mentioned never counts in its own record.
4. **Spared pairs.** Two sources with too little overlap stay undecided, whatever I declared. Two
   that differ, and share no opposed value, are never suspected or dependent. In both cases, neither
   loses any of its vote to the other, unless they're kin.
5. **Dependence.** It takes a shared mistake to call two sources dependent, and being right or being
   kin is never enough. A reported dependence lists every claim that the two share, and nothing
   else.
6. **Copied mistakes.** Outside the limits in README.md, in most sets of claims, a wrong value
   doesn't win by being copied, and useless sources don't change that. In most sets, about twenty
   confirmed disputed subjects for each source settle limits 1 to 9, and five do in most cases. The
   exceptions are too little overlap, and dozens of copies that repeat only half of their original.
7. **Counting votes.** Outside those limits, in most sets of claims, independent sources do about as
   well as counting their votes, even if some subjects are hard.
8. **Declared votes.** A first-hand source never loses any of its vote. A declared copier adds
   nothing to a value that its original gave, directly or through others. Of any two kin that give
   the same value, at least one's vote counts for nothing. Every value that was given still has a
   whole vote.
9. **First-hand accuracy.** Being first-hand excuses a source from no mistake that I confirmed,
   unless it's a common mistake. Every other confirmed subject counts in its record as in any other
   source's, from the first vote on. Common mistakes weigh no more in its accuracy than they're
   worth, which is their part of all its claims, checked or not, taken from the accuracy that its
   other claims give it. They're still evidence by rule 1, so correcting them can cost it more.
10. **Refusals.** My declarations never contradict each other: no source copies itself, directly or
    through others, and none is both first-hand and a copier. A declaration or a rename that would
    break that is refused. One that's refused, for any reason, changes nothing.
11. **Renames.** A rename loses no claim and invents none, and leaves every other source's claims
    alone. The next report is the one that I'd have got by using the new name from the start.
12. **Groups.** Each group gets exactly the results that it gets alone, whatever I add, confirm or
    declare in another. The report has settled if every group has.

## Other rules
**Answers and votes**
- Confirming a subject again replaces the earlier value. A confirmed value needs no source.
- Values whose chances are within 1% of each other are tied, and the answer is then the likeliest.
  Of two with exactly the same chance and as many sources, it's the one that sorts first.
- A source that's worse than guessing is ignored. Its vote never counts against its own value.
- A vote is discounted by the chance of dependence, whatever the verdict, unless rule 4 or 8 spares
  it.
- A vote that counts for nothing because of its kin only silences its own copiers. It still
  discounts a source that isn't its kin, if the kin that kept its vote outranks that source too.
- While the vote is doubted, a pair isn't discounted if its case is thin: it shares no mistake about
  a confirmed subject, under a seventh of what it shares is opposed, and it differs more than twice
  as often as it shares an opposed value. If confirmations start both sources above 88.5%, it's
  enough that they differ once.

**Accuracy**
- In the first vote, a source's accuracy comes from the usual start and from the confirmed subjects
  for which some source gave another value.
- Confirmed subjects are taken to be a fair sample. A source, or a family, that nobody else checks
  gets a low accuracy if only its mistakes are confirmed, unless rule 9 excuses them.
- A common mistake is weighed apart for every first-hand source that mentions the subject, even one
  that gave another wrong value.
- Within a group, subjects that a source never mentioned still teach the package about other
  sources, such as which of them differ, and about common mix-ups, so they can move its results
  indirectly.

**Pairs, families and groups**
- A source compared with itself, or with one that made no claim, gives no pair.
- A shared value is a mistake if another value is confirmed, or is more than twice as likely.
- Two sources differ even if they overlap too little to be judged.
- Confirming a value doesn't stop it from being opposed itself.
- In weighing a pair, the possible copier is the less accurate source, unless only it is first-hand.
  So that declaration can move the pair's chance. But an extract of any source is the possible
  copier of one that's no extract, and of a larger extract.
- Of two equally accurate sources that are dependent, or are kin and don't copy each other, the one
  whose name sorts first keeps its vote.
- In weighing a pair, a source with fewer than ten witnessed claims is taken to be as accurate as it
  would be if nobody copied.
- Five or more shared mistakes about confirmed subjects are also weighed by themselves, against how
  often the two sources differ. It takes ten to twenty among 10,000 subjects that nobody else lists.
- Two members of a family can be undecided or independent as a pair, if they're kin or a third
  links them. Two first-hand sources are only in one family through a third.
- Two sources aren't kin just because a third copies both. If that third made no claim, it doesn't
  put them in one family either. But a name that made no claim does join groups.

**Sources that are set aside**
- Nobody is set aside if `max_rounds` is 1. A source that has a declaration is never set aside as a
  copy, and is no extract.
- A source is *useless* if a plain vote rates it less than five points above guessing, which
  `wrong_values` sets, and it only sides with the other losers by luck.
- On yes-or-no questions, the sources that are mostly wrong are taken to be the fewer. Copies don't
  count in that, unless the two sides are within a third of each other.
- Two sources are *twins* if they never differ, and share `min_overlap` claims and half of each
  one's. Of twins, all but the largest or the declared are set aside, if they have two opposed
  values. Unless their claims are exactly the same, it takes three twins.
- An extract has at least `min_overlap` claims. A source's extracts are set aside if they repeat its
  mistakes twenty times in all, and at least three quarters as often as it makes them. Their chance
  of dependence with it is only 1 if that still holds once the rest have settled. One that holds
  none of its mistakes is then only suspected, by rule 5, and isn't in its family.

**Second opinions**
- A second opinion takes six confirmed subjects on which one source gave the true value and another
  didn't. It's used if the chance that it gives to wrong values on those adds up to under a third of
  the first estimate's, with half a subject to spare, and its vote hasn't collapsed.
- If the first estimate got under ten of those right, or under half, I may only have corrected its
  errors. It then gets no second opinion unless it was nearly as sure of those errors as of the
  other answers that would change.

**Refusals**
- If a rename would make a source both copy itself and be a first-hand copier, the refusal says that
  it would copy itself.
