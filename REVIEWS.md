# Reviews
Each is of the commit that it names. Gaps 3, 9, 10, 14 and 15 have since been mended, and the owner has
settled 16 (NOTES.md, rule 9). The others stay as they are.

## 2027-01-07, of 7f47ec9
**No bug found.** All of this was tried on the built program, with Postgres 15.

- **Search.** 300 random searches, with up to five sort keys and four filters, as an instructor and as
  students, before and after a release. Their pages and `/fits.csv` agreed with a separate model, and
  the angles and verdicts with a separate formula and `/marks.csv`. Also odd filters, sorts and cursors.
- **Means.** 3,000 simulated sites against test/paper.py, which differed only in the last gap below.
  Also vertical, opposite, identical and slowly settling fits, and declinations on both sides of north.
- **Input.** The edges of the angles' ranges, 64-bit declinations, names that look like numbers or
  formulas, and a reference with 200 of the longest names.
- **Strangers and repeats.** The reads as a stranger, a classmate and an instructor. One idempotency
  key 20 times at once, with another body or site, and after the lock. One code 8 times at once.
  Resets between ranks, and handovers.
- **Races and restarts.** 40 clients retried 2,400 fits against two servers, through three `kill -9`s
  and a cut of every database connection. Each was saved once. A race for the quota saved 2,000.
  One student's 1,500 reads at once, or hanging up on them, didn't hold up a classmate.
- **Size.** With 100 students and 122,400 fits, every table and search took at most 3.3 s. With 300
  full quotas at one site (600,000 fits), the slowest search took 14 s.

### For the owner to decide
README.md or NOTES.md names each of these, so none is a bug. Each was seen, and could hurt someone.

1. **One student can replace the class's mean.** Five students agreed on 100, 500. A sixth then
   submitted the three specimens near 2010, -100, and that became the class's mean, with a cone of 15.
   If that happens just before the lock, it can't be put right. Should the class's mean take the newest
   fit for each specimen?
2. **The "95%" cone is too narrow when there are many planes.** Of 600 simulated sites each, it held the
   true direction in 95% with six lines, 92% with four lines and four planes, and 82% with one line
   and twelve planes. The reply gives no warning. Is the paper's formula still what you want there?
3. **A removed instructor can keep a way in.** One invited a second instructor and joined as them.
   After the head reset the first, the second account still downloaded `/marks.csv`. `GET /members`
   doesn't say who invited whom. Should only the head invite instructors?
4. **Any instructor can submit as a student.** One reset a student, used the code, and submitted a fit
   that was saved as the student's. The student loses their password, but the fit shows no sign of it.
5. **Reversed lines cancel normal ones.** Three normal and two reversed lines, all within a degree of
   one axis, gave a k of 1 and a cone of 1800. A site with both polarities has no useful mean.
6. **A new reference between two pages repeats or loses fits.** Of 18 fits sorted by `-angle`, three
   were on both pages and ten on neither, with no warning. `/fits.csv` is read at one moment.
7. **One mistaken plane can leave a site with no mean.** Lines at 100, 490 and 100, 500 and 100, 510,
   with a plane whose pole is 100, 500, gave `undetermined`. A student could do that by sending a
   line's direction with the kind `plane`.
8. **Widely scattered planes can give an arbitrary mean.** A line at 0, 0, with three planes each at
   0, 450 and 0, -450, gave a declination of 0 and a cone of 648. With the line at 1, 0 it gave 711
   and 398. Both are `found`. For a random line and five random planes, 26 of 600 results differed from
   those of the paper's own steps.

## 2027-01-07, a second review, of b1336b6
**No bug found.** This looked where the first didn't, on the built program with Postgres 15.

- **Upgrades.** One database went through the builds of 48db960, 2d1e065, 93176e6, b407d0a and this
  one, back to 93176e6, and forward again. Another came straight from 48db960. Fits, means, sessions,
  unused codes and cursors carried over, and no retry was saved twice. The builds from before codes
  could be canceled then refused to start. After `pg_dump` and a restore, all four tables were the same.
- **Other database settings.** Another time zone, date style and default isolation, and Turkish and
  English collations for specimens' and members' names. 525 filters on names and times agreed with a
  model. Pages had each fit once, in the order of `/fits.csv`, though names no longer sorted by bytes.
- **Accounts.** 34 odd names, each refused or taken through a join, a fit and a reset. 200 students
  joining and logging in at once. Racing resets, invitations and joins. Handovers with a bad name or
  password. A flood of writes put off neither its sender's reset, a lock, nor a classmate's fit.
- **The order of fits.** At 2,270 sites, two students sent the reference's own fits in opposite
  orders, and every mark was a `match`. The means differed at 8 sites, whose lines nearly coincided,
  by a tenth of a degree. That gave a `mean_angle` of 1.
- **Size.** With 240,000 fits over 40 sites, before and after `analyze`, every read took at most 4.1 s.
  With 600,000 at one site, the class's mean took 1 s, and `/fits.csv` 12 s.

### For the owner to decide
These go on from the list above. Each was seen, and could hurt someone. README.md or NOTES.md allows
9 to 13, and says nothing of 14 and 15. For 16, it depends on how you read rule 9.

9. **Inviting a namesake takes over an account that has no password.** Inviting "Li Wei" and then
   "li wei" gave 201 twice, but one account, and the first code stopped working. After ann was reset,
   inviting "Ann" gave 201, and whoever joined with that code could read ann's fits and marks. Should
   inviting a name again have to be asked for?
10. **Correcting one fit of a reference erases the rest.** After the release, a PUT with only the
    corrected specimen got 200, and ann's grade went from 2 out of 3 to 1 out of 1. The other fits
    aren't kept anywhere. Should dropping specimens be refused, or earlier references be kept?
11. **A fit for the wrong specimen can't be taken back.** A stray line at 2000, -100 moved a mean from
    100, 500 to 3599, 654. With no true fit for that specimen, the only way out was to revise it with
    a made-up deviation of 51, over the limit. Raising the limit to 60 brought it back.
12. **A code from an older build outlives its holder's reset.** An instructor invited another under
    2d1e065, and was reset under this build. The code still worked, and its account downloaded
    `/marks.csv`. This matters only in the week after such an upgrade.
13. **One specimen can be listed twice under names that look the same.** A site took both `Ré1` and
    `Ré1` written with a combining accent. Fits for those and one other specimen gave three lines, and
    a cone of 35. Members' names that differ in that way are refused.
14. **A download ignores a parameter that it doesn't know.** `/fits.csv?site_id=1` gave every site's
    fits, though that's how the other three tables are narrowed. So did `/means.csv?site=N` for means.
15. **A date in a filter means the start of that day, in UTC.** `submitted_at <= 2027-01-07` and
    `submitted_at = 2027-01-07` found none of the 400 fits of that day. Someone checking a deadline
    would miss them.
16. **An instructor's downloads don't take turns.** With the table of fits stalled for 8 s, 32 requests
    for `/means.csv` held 14 connections, and a student's `GET /sites/1` waited 7 s. `/fits.csv` held 4.
    Is rule 9 meant to cover downloads?
