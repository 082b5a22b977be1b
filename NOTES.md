# Notes

## Rules that must always hold
1. No specimen counts twice in a mean.
2. A student's mean has exactly their latest fit for each specimen, leaving out any whose deviation
   exceeds the site's limit. No mean has a fit that was replaced or is over the limit.
3. Every declination is from 0 to 3599, and every inclination from -900 to 900.
4. A confidence cone is reported only for three fits or more, at least one of them a line.
5. Once a site is locked, nothing that its means depend on changes.
6. Nobody else can submit a fit as a student, and no classmate can read their fits, mean or marks.
   Until a site is locked, their fits there change nothing that a classmate is sent, apart from gaps
   in the fits' ids. After that, they change only the class's mean.
7. Searches, means, marks and downloads agree. A fit is in its student's mean exactly when the search
   `is_latest and not is_over_limit` finds it, and a mark is neither `missing` nor `over_limit`
   exactly when its fit is in that mean. Where a search gives a latest fit an angle and a verdict,
   they're those of its mark. The tables of means, marks and grades say what the routes do.
8. A reference never changes a student's mean or the class's mean, and it changes a search only
   through `angle` and `verdict`.
9. Until a site is released, its reference changes nothing that a student is sent. So their `angle`
   and `verdict` there are null, in filters and sorts too.
10. Only a locked site that has a reference is released, and a release is for good.
11. A specimen leaves a reference only by a request that names it in `drop`, even when instructors
    send references at once.
12. However slow a member's searches, means and reads of references and marks are, they take turns,
    and so hold one database connection at a time. Downloads don't count among them.
13. Only the head's invitations and the settings make anyone an instructor. Only the head can reset
    an instructor, and nobody can reset the head.
14. Once an instructor has been reset, no password, session or unused code that they held gets anyone
    in. That leaves out an account that has already been joined with one of their codes, and codes
    from an older build (README.md).
15. An invitation without `again` never changes an existing member or ends their code.

## Other rules
### Members
- A portal serves one class, and any of its instructors may edit, lock or release any site, and
  set its reference.
- Whoever holds an invitation's code can use it, so an instructor who invites or resets a student
  could sign in as them. That's the one exception to rules 6 and 9, and the student would find
  their code used or their password gone.
- An earlier head's unused codes work until that instructor is reset.
- A canceled code is refused as a guess is, even after its instructor has joined again. A reset
  that's refused cancels nothing.
- A retry of an invitation that was saved gets 409 `taken`, even with an idempotency key. If the
  first reply was lost, `again` gives a new code.
- With `again`, a name that no member could have gets 404 like any other that's nobody's.
- A student who becomes an instructor keeps their rows in the tables of means, marks and grades, for
  the sites where they have fits.

### Sites and fits
- A fit has to name one of its site's specimens, spelled exactly. Sites and specimens can't be
  renamed or removed, and their names have 1 to 100 characters, with no space at either end. None
  may be invisible, or be any space but the ordinary one.
- A fit can be revised but not withdrawn, and every revision is kept. One that's over the limit is
  saved, and enters the means if the limit is raised.
- A fit, a lock or a release is dated as it's saved, so a site's times are in the order that its
  fits count.
- Any whole declination is accepted. An inclination that's out of range, or a deviation or a limit
  outside 0 to 900, is refused.
- A site has at most 200 specimens, and a student at most 2,000 fits at a site, counting revisions.
- A request has at most 64 KiB, so a long list of long names may have to be added in parts. A
  reference can't be sent in parts, so it may have 512 KiB, which holds 200 of the longest names
  in both `fits` and `drop`.
- A read that has waited 20 seconds for its turn is refused with 429.

### Means
- The class's mean has, for each specimen, the newest of the fits that enter the students' own means,
  so whoever submits last can replace the whole of it.
- A latest fit that's over the limit doesn't bring back an earlier one. The specimen is left out of
  that student's mean.
- Lines aren't flipped to one polarity, since an instructor needs to see a reversed one. So three
  normal and two reversed lines that agree well give a k of 1.
- A plane has no sector limits.
- A mean is never more than 90 degrees from the mean of its lines. A vertical one has declination 0.
- Widely scattered planes can come to rest in more than one place. The portal starts at the mean of
  the lines and moves all the points at once, so a program that moves one at a time may differ there.
  If such fits are exactly symmetrical, the mean can stay balanced between two of those places.
- The order in which the same fits were submitted can move their mean by a tenth of a degree.
- The precision is rounded to one place. It's null for one fit, and for fits that agree exactly.
- The cone is at most 1800, which is the whole sphere.

### Marks and searches
- A reference can't be removed, and earlier ones aren't kept. Marks always go by the current one, so
  a correction after the release changes the marks that students see.
- A fit for a specimen that the reference leaves out still counts in `mean_angle`.
- A fit that's over the limit still has its angle. The site's limit doesn't apply to the reference.
- `!=` and `not` find the fits that have no angle or verdict, as in `verdict != "match"`. Add
  `and verdict != null` to leave those out.
- Each page of a search goes by the references and limits of that moment. If one changes between two
  pages that are sorted by `angle` or `verdict`, a fit may be on both or on neither.
