# Notes

## Open questions about the spec
- Are these acceptable as limits? The ticket doesn't list them, but I saw each, and rules 7 and 19
  only hold outside them. README.md gives them.
  - On yes-or-no questions, copies with a typo each still beat sources that are only 70% right.
  - Small extracts that each add or change a claim can still win their directory's mistakes.
  - On yes-or-no questions, sources that are nearly always wrong turn every answer round if they
    outweigh the rest.

## Rules that must always hold
I can declare that a source *copies* others, or that it's *first-hand*. Two sources are *kin* if, by
my declarations, one copies the other or both copy a third, directly or through others.

Two sources *differ* if they give different values for some subject that both mention. A value is
*opposed* if I confirmed another, or if the same other value is given by two first-hand sources, or
by two that differ and aren't kin.

A confirmed subject is a *common mistake* if no source gave the confirmed value, and two first-hand
sources gave the same wrong value.

Sources are in one *group* if they mention the same subject or a declaration joins them, directly or
through others.

1. A value that I confirmed is the answer, however many sources say otherwise. A wrong value that
   two sources share on that subject is always marked as a mistake, and counts as evidence.
2. Any other answer is a value that some source really gave for that subject.
3. A subject that a source never mentioned never counts in its own record.
4. Two sources with too little overlap stay undecided, whatever I declared. Unless they're kin,
   neither loses any of its vote to the other.
5. A reported dependence lists every claim that the two sources share, and nothing else.
6. No verdict is dependent just because two sources are right, or are kin: it takes a shared
   mistake.
7. In most sets of claims, a wrong value doesn't win by being copied, and useless sources don't
   change that. The exceptions are these limits, which README.md explains:
   - exact or loose copies face a single dissenter, or dissenters that never differ, or they copy
     only half of their original;
   - nearly perfect sources face a family that isn't exact;
   - many good sources face a small family that isn't exact, or now and then a single source, above
     all on questions with few possible values;
   - poor sources face a family that isn't exact, on yes-or-no questions;
   - there are few subjects, or the copies overlap their original too little to be judged;
   - dozens of sources copy very loosely, or copy one that hardly errs;
   - a loose family lists far more subjects than anyone else;
   - each source lists under a third of the subjects.

   In most sets of claims, about twenty confirmed disputed subjects for each source settle every
   one of these, except too little overlap, and dozens of copies that repeat only half of their
   original, which confirmations may not settle. Five do in most cases.

   Copying only a section can also go unfound. A small source that's copied whole into larger ones
   can win, and so can small extracts that each add or change a claim.
8. Two sources that differ, and share no opposed value, are never suspected or dependent. Unless
   they're kin, neither loses any of its vote to the other.
9. An unconfirmed answer never has fewer sources than another value with exactly the same chance.
10. A declared copier adds nothing to a value that its original gave, directly or through others.
    Of any two kin that give the same value, at least one's vote counts for nothing. Every value
    that was given still has a whole vote. In an exact tie, a declared copier still counts as a
    source, as in rule 9.
11. A first-hand source never loses any of its vote.
12. My declarations never contradict each other: no source copies itself, directly or through
    others, and none is both first-hand and a copier. A declaration or a rename that would break that
    is refused. One that's refused changes nothing.
13. Being first-hand excuses a source from no mistake that I confirmed, unless it's a common
    mistake. Every other confirmed subject counts in its record as in any other source's, from the
    first vote on.
14. Common mistakes weigh no more in a first-hand source's accuracy than they're worth. That's their
    part of all its claims, checked or not, taken from the accuracy that its other claims give it.
    This is only about how they're weighed. They still count as evidence against its witnesses, so
    correcting them can cost it more, as README.md explains.
15. A rename loses no claim and invents none, and leaves every other source's claims alone.
16. After a rename, the report is the one that I'd have got by using the new name from the start.
17. A rename that's refused changes nothing.
18. Each group gets exactly the results that it gets alone, whatever I add, confirm or declare in
    another. The report has settled if every group has.
19. In most sets of claims, independent sources do about as well as counting their votes, even if
    some subjects are hard. They may still be called a family where they look like loose copies.

## Other rules
- Two sources differ even if they overlap too little to be judged.
- Confirming a value opposes its rivals, but doesn't stop it from being opposed itself.
- Every source starts at 80%, and that start is worth four claims.
- In weighing a pair, a source with fewer than ten witnessed claims is taken to be as accurate as it
  would be if nobody copied.
- In the first vote, a source's accuracy comes from that start and from the confirmed subjects for
  which some source gave another value. A first-hand source leaves out the common mistakes.
- A second opinion takes six confirmed subjects on which one source gave the true value and another
  didn't. It's used if the chance that it gives to wrong values on those adds up to under a third of
  the first estimate's, with half a subject to spare, and its vote hasn't collapsed. It gets only as
  many rounds as the first estimate took, so it may not settle.
- If the first estimate got under ten of those right, or under half, I may only have corrected its
  errors. It then gets no second opinion unless it was nearly as sure of those errors as of the
  other answers that would change.
- A source that's worse than guessing is ignored. Its vote never counts against its own value.
- A source is *useless* if a plain vote rates it less than five points above guessing, which
  `wrong_values` sets, and it only sides with the other losers by luck. It's *set aside*: the
  estimate settles without it, and then goes on with every source. So it still gets an accuracy,
  pairs and votes. Nobody is set aside if `max_rounds` is 1.
- On yes-or-no questions, the sources that are mostly wrong are taken to be the fewer. Copies don't
  count in that, unless the two sides are within a third of each other.
- Two sources are *twins* if they never differ, and share `min_overlap` claims and half of each
  one's. Of twins, all but the largest or the declared are set aside too, if they have two opposed
  values. Unless their claims are exactly the same, it takes three twins. A source that has a
  declaration is never set aside as a copy.
- Five or more shared mistakes about confirmed subjects are also weighed by themselves, against how
  often the two sources differ. It takes ten to twenty among 10,000 subjects that nobody else lists.
- For accuracy, confirmed subjects are taken to be a fair sample. A source, or a family, that nobody
  else checks gets a low accuracy if only its mistakes are confirmed, unless it's first-hand and
  they're common mistakes.
- A common mistake is weighed apart for every first-hand source that mentions the subject, even one
  that gave another wrong value.
- A shared value is a mistake if another value is confirmed, or is more than twice as likely.
- Values whose chances are within 1% of each other are tied. The answer is then the likeliest. If
  the chances are exactly equal, it's the one with more sources, and then the one that sorts first.
- Of two equally accurate sources that are dependent, or are kin and don't copy each other, the one
  whose name sorts first keeps its vote. So renaming a source can change a borderline result.
- A vote is discounted by the chance of dependence, whatever the verdict, unless it's undecided or
  first-hand. That holds against a first-hand source too, even for a more accurate one.
- A vote that counts for nothing because of its kin only silences its own copiers. It still
  discounts a source that isn't its kin, if the kin that kept its vote outranks that source too.
- A source is an *extract* of a larger one that makes all of its claims, if it has at least
  `min_overlap` of them, and no declaration.
- A source's extracts are weighed together. If they repeat its mistakes twenty times in all, and at
  least three quarters as often as it makes them, they're set aside as copies. If that still holds
  once the rest have settled, each one's chance of dependence with it is 1. One that holds none of
  its mistakes is then only suspected, by rule 6, and isn't in its family.
- In weighing a pair, the possible copier is the less accurate source, unless only it is first-hand.
  So that declaration can move the pair's chance. But an extract of any source is the possible
  copier of one that's no extract, and of a larger extract.
- Two kin don't witness a subject, and two first-hand sources always do.
- While the vote is doubted, a pair isn't discounted if its case is thin: it shares no mistake about
  a confirmed subject, under a seventh of what it shares is opposed, and it differs more than twice
  as often as it shares an opposed value. If confirmations start both sources above 88.5%, it's
  enough that they differ once.
- Within a group, subjects that a source never mentioned still teach the package about other
  sources, such as which of them differ, and about common mix-ups, so they can move its results
  indirectly.
- A declaration joins groups even through a name that made no claim.
- Confirming a subject again replaces the earlier value. A confirmed value needs no source.
- Two members of a family can be undecided or independent as a pair, if they're kin or a third
  links them. Two first-hand sources are only in one family through a third.
- Two sources aren't kin just because a third copies both. If that third made no claim, it doesn't
  put them in one family either.
- Withdrawing a source that has no declaration changes nothing.
- If two sources give different values and their declarations clash too, a rename is refused for
  the values. A refusal for the declarations gives the new name, and if both reasons apply, it says
  that the source would copy itself.
- A source compared with itself, or with one that made no claim, gives no pair.
