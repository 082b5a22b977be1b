# Reviews

## 2027-01-07, of 7f47ec9
**No bug found.** All of this was tried on the built program, with Postgres 15.

- **Search.** 300 random searches, with up to five sort keys and four filters, as an instructor and as
  students, before and after a release. Their pages and `/fits.csv` agreed with a separate model, and
  the angles and verdicts with a separate formula and `/marks.csv`. Also odd filters, sorts and cursors.
- **Means.** 3,000 simulated sites against test/paper.py, which differed only in the last gap below.
  Also vertical, opposite, identical and slowly settling fits, and declinations on both sides of north.
- **Input.** The edges of the angles' ranges, 64-bit declinations, names that look like numbers or
  formulas, and a reference with 200 of the longest names.
- **Strangers and repeats.** The reads as a stranger, a classmate and an instructor. One idempotency
  key 20 times at once, with another body or site, and after the lock. One code 8 times at once.
  Resets between ranks, and handovers.
- **Races and restarts.** 40 clients retried 2,400 fits against two servers, through three `kill -9`s
  and a cut of every database connection. Each was saved once. A race for the quota saved 2,000.
  One student's 1,500 reads at once, or hanging up on them, didn't hold up a classmate.
- **Size.** With 100 students and 122,400 fits, every table and search took at most 3.3 s. With 300
  full quotas at one site (600,000 fits), the slowest search took 14 s.

### For the owner to decide
README.md or NOTES.md names each of these, so none is a bug. Each was seen, and could hurt someone.

1. **One student can replace the class's mean.** Five students agreed on 100, 500. A sixth then
   submitted the three specimens near 2010, -100, and that became the class's mean, with a cone of 15.
   If that happens just before the lock, it can't be put right. Should the class's mean take the newest
   fit for each specimen?
2. **The "95%" cone is too narrow when there are many planes.** Of 600 simulated sites each, it held the
   true direction in 95% with six lines, 92% with four lines and four planes, and 82% with one line
   and twelve planes. The reply gives no warning. Is the paper's formula still what you want there?
3. **A removed instructor can keep a way in.** One invited a second instructor and joined as them.
   After the head reset the first, the second account still downloaded `/marks.csv`. `GET /members`
   doesn't say who invited whom. Should only the head invite instructors?
4. **Any instructor can submit as a student.** One reset a student, used the code, and submitted a fit
   that was saved as the student's. The student loses their password, but the fit shows no sign of it.
5. **Reversed lines cancel normal ones.** Three normal and two reversed lines, all within a degree of
   one axis, gave a k of 1 and a cone of 1800. A site with both polarities has no useful mean.
6. **A new reference between two pages repeats or loses fits.** Of 18 fits sorted by `-angle`, three
   were on both pages and ten on neither, with no warning. `/fits.csv` is read at one moment.
7. **One mistaken plane can leave a site with no mean.** Lines at 100, 490 and 100, 500 and 100, 510,
   with a plane whose pole is 100, 500, gave `undetermined`. A student could do that by sending a
   line's direction with the kind `plane`.
8. **Widely scattered planes can give an arbitrary mean.** A line at 0, 0, with three planes each at
   0, 450 and 0, -450, gave a declination of 0 and a cone of 648. With the line at 1, 0 it gave 711
   and 398. Both are `found`. For a random line and five random planes, 26 of 600 results differed from
   those of the paper's own steps.
