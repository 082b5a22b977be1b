# Notes

## Rules that must always hold
1. No specimen counts twice in a mean.
2. A mean uses my latest fit for each specimen, and never one that I've replaced.
3. A fit whose deviation exceeds the site's limit is left out, and no other latest fit is left out
   of my mean.
4. Every declination is from 0 to 3599, and every inclination from -900 to 900.
5. A confidence cone is reported only for three fits or more, at least one of them a line.
6. Once a site is locked, nothing that its means depend on changes.
7. Nobody else can submit a fit as me, and no other student can list my fits or read my mean. Until a
   site is locked, my fits there change nothing that another student is sent, apart from gaps in the
   fits' ids. After that, they change only the class's mean.
8. The search `is_latest and not is_over_limit` finds exactly the fits in a student's mean, and the
   table of means agrees with the routes.
9. However slow my searches, means and reads of references and marks are, they hold one database
   connection at a time. An instructor's downloads needn't take turns.
10. Once an instructor has been reset, no password, session or unused code that they held gets anyone
    in. That leaves out an account that has already been joined with one of their codes, and codes
    from an older build (README.md).
11. Only the head can reset an instructor, and nobody can reset the head.
12. Until a site is released, its reference changes nothing that a student is sent. No student is ever
    sent another's marks.
13. A mark is neither `missing` nor `over_limit` exactly when its fit is in that student's mean, and
    the tables of marks and grades agree with the routes.
14. A reference never changes a student's mean or the class's mean, and it changes a search only
    through `angle` and `verdict`.
15. Only a locked site that has a reference is released, and a release is for good.
16. Where a search gives a latest fit an angle and a verdict, they're those of its mark.
17. An invitation without `again` never changes an existing member or ends their code.
18. A specimen leaves a reference only by a request that names it in `drop`, even when instructors
    send references at once.
19. Only the head's invitations and the settings make anyone an instructor.
20. A student's `angle` and `verdict` are null until the fit's site is released, in filters and sorts
    too.

## Other rules
- A portal serves one class, and any of its instructors may edit, lock or release any site, and
  set its reference.
- Whoever holds an invitation's code can use it, so an instructor who invites or resets a student
  could sign in as them. That's the one exception to rules 7 and 12, and the student would find
  their code used or their password gone.
- The head is the instructor whom the settings added most recently. An earlier head's unused codes
  work until that instructor is reset.
- A canceled code is refused as a guess is, even after its instructor has joined again. A reset
  that's refused cancels nothing.
- A retry of an invitation that was saved gets 409 `taken`, even with an idempotency key. If the
  first reply was lost, `again` gives a new code.
- With `again`, a name that no member could have gets 404 like any other that's nobody's.
- A student who becomes an instructor keeps their fits, and their rows for those sites in the tables
  of means, marks and grades.
- A fit has to name one of its site's specimens, spelled exactly. Sites and specimens can't be
  renamed or removed, and their names have 1 to 100 characters, with no space at either end. None
  may be invisible, or be any space but the ordinary one.
- A fit can be revised but not withdrawn, and every revision is kept. One that's over the limit is
  saved, and enters the means if the limit is raised.
- A fit, a lock or a release is dated as it's saved, so a site's times are in the order that its
  fits count.
- Any whole declination is accepted and normalized. An inclination outside -900 to 900, or a
  deviation or a limit outside 0 to 900, is refused.
- A site has at most 200 specimens, and a student at most 2,000 fits at a site, counting revisions.
- A request has at most 64 KiB, so a long list of long names may have to be added in parts. A
  reference can't be sent in parts, so it may have 512 KiB, which holds 200 of the longest names
  in both `fits` and `drop`.
- A member's searches, means and reads of references and marks take turns. One that has waited for
  20 seconds is refused with 429.
- A site has both a class's mean and each student's. A student's has only their fits. The class's
  has, for each specimen, the newest of the fits that enter the students' own means, so whoever
  submits last can replace the whole of it.
- A latest fit that's over the limit doesn't bring back an earlier one. The specimen is left out of
  that student's mean.
- Planes alone have no mean.
- Lines aren't flipped to one polarity, since an instructor needs to see a reversed one. So three
  normal and two reversed lines that agree well give a k of 1.
- A plane has no sector limits.
- A mean is never more than 90 degrees from the mean of its lines. A vertical one has declination 0.
- Widely scattered planes can come to rest in more than one place. The portal starts at the mean of
  the lines and moves all the points at once, so a program that moves one at a time may differ there.
  If such fits are exactly symmetrical, the mean can stay balanced between two of those places.
- The precision is rounded to one place. It's null for one fit, and for fits that agree exactly.
- The cone is the paper's α95, which the course teaches. It's at most 1800, which is the whole sphere.
- A reference can be replaced but not removed, and earlier ones aren't kept. Marks always go by the
  current one, so a correction after the release changes the marks that students see.
- A fit for a specimen that the reference leaves out gets no mark, but still counts in the student's
  mean, and so in `mean_angle`.
- A fit that's over the limit still has its angle. The site's limit doesn't apply to the reference.
- A search judges a replaced fit by its own kind, direction and deviation, against the site's current
  reference, tolerance and limit.
- `!=` and `not` find the fits that have no angle or verdict, as in `verdict != "match"`. Add
  `and verdict != null` to leave those out.
- Each page of a search goes by the references and limits of that moment. If one changes between two
  pages that are sorted by `angle` or `verdict`, a fit may be on both or on neither.
