# Site Mean Interpretation Portal

This portal is for a paleomagnetism course. Students interpret each rock specimen from a site by
fitting a line or a great circle to its measurements, and revise those *fits* until an instructor
locks the site. The portal combines the fits into site means, by McFadden and McElhinny's (1988)
method. Instructors search the fits, mark them against their own, and download tables for grading.
It's an HTTP service that keeps its data in Postgres 14 or later.

**Every angle is a whole number of tenths of a degree,** in requests, replies and downloads.

## Running it
Build the portal, and start it with the login of the first instructor, who is the course's *head*:

    stet build
    export INSTRUCTOR_NAME=prof INSTRUCTOR_PASSWORD='choose a long one'
    kit/bin/with-database tmp/main

That uses a development database. For a real class, set DATABASE_URL to your own, such as
`postgres://user:password@localhost/portal`, and run `tmp/main` by itself. The portal listens on
127.0.0.1:8080, unless you set HOST or PORT.

## From fits to a mean
Run this page's examples in order, in a second terminal, starting from an empty database. They need
bash, Python 3 and curl 7.82 or later. First the head logs in, adds a site and invites a student:

    field() { python3 -c "import json, sys; print(json.load(sys.stdin)['$1'])"; }
    as() { curl -s -H "Authorization: Bearer $1" "127.0.0.1:8080$2" "${@:3}"; }

    PROF=$(curl -s 127.0.0.1:8080/login --json '{"name":"prof","password":"choose a long one"}' | field token)
    as $PROF /sites --json '{"name":"Flow 1","max_deviation":50,"specimens":["a","b","c"]}'
    CODE=$(as $PROF /members --json '{"name":"ann","role":"student"}' | field code)

The student joins with the invitation's code, and submits a fit for each specimen. A great circle has
the kind `plane`, and its direction is its pole.

    curl -s 127.0.0.1:8080/join --json '{"code":"'$CODE'","password":"magnetite 580"}'
    ANN=$(curl -s 127.0.0.1:8080/login --json '{"name":"ann","password":"magnetite 580"}' | field token)
    as $ANN /sites/1/fits --json '{"specimen":"a","kind":"line","declination":1850,"inclination":-400,"deviation":21}'
    as $ANN /sites/1/fits --json '{"specimen":"b","kind":"plane","declination":900,"inclination":50,"deviation":44}'
    as $ANN /sites/1/fits --json '{"specimen":"c","kind":"plane","declination":2300,"inclination":400,"deviation":38}'

Each student has a mean of their own, which uses their latest fit for each specimen, unless its
deviation is over the site's limit. The class has one too. Students can read that once an instructor
has locked the site, which can't be undone:

    as $PROF /sites/1/lock -X POST
    as $ANN /sites/1/mean
    # {"status":"found","lines":1,"planes":2,"declination":1808,"inclination":-391,"precision":248.3,"cone":130,"fit_ids":[1,2,3]}
    as $PROF /means.csv

In a mean, `precision` is Fisher's k, and `cone` is the paper's α95. A mean has a direction only if its
`status` is `found`. The others are `no_lines` (planes alone have no mean), `undetermined` (the lines
cancel out, or their mean is exactly a plane's pole) and `unsettled` (the planes' points still moved
after 100,000 rounds).

**With many planes, the paper's α95 is narrower than a true 95% cone.** In simulated sites it held the
true direction 95% of the time with lines alone, 90% with four lines and four planes, and 81% with one
line and twelve planes.

## Marking a site
Set the site's *reference*, which is your own interpretation. Each PUT replaces the whole of it, and
works even after the lock or the release. Students see nothing of it until you release the site.

    as $PROF /sites/1/reference -X PUT --json '{"tolerance":50,"fits":[
      {"specimen":"a","kind":"line","declination":1850,"inclination":-430},
      {"specimen":"b","kind":"plane","declination":2700,"inclination":50}]}'
    as $PROF /marks.csv
    # site,student,specimen,fit_id,angle,verdict
    # Flow 1,ann,a,1,30,match
    # Flow 1,ann,b,2,100,off
    as $PROF /grades.csv
    as $PROF /sites/1/release -X POST

To correct one fit, send them all. A PUT that leaves out a specimen of the current reference gets 409
`specimen_left_out` and changes nothing, unless its `drop` names each one that it leaves out. Any other
name in `drop` has no effect. A dropped fit is gone for good, as b is here:

    as $PROF /sites/1/reference -X PUT --json '{"tolerance":50,"drop":["b"],"fits":[
      {"specimen":"a","kind":"line","declination":1850,"inclination":-430}]}'

A student gets a mark for each specimen in the reference, by their latest fit for it. Its `angle` is
between two lines (0 to 1800), between two planes' nearer poles (0 to 900), or from a line to a great
circle (0 to 900). Its `verdict` goes by the rounded angle, and is the first of these that applies:

| Verdict | When |
|-|-|
| `missing` | There's no fit, so `fit_id` and `angle` are null |
| `over_limit` | The fit is over the site's limit |
| `other_kind` | One is a line and the other a plane |
| `match` | The angle is at most the `tolerance`, which is from 0 to 900 |
| `reversed` | Both are lines, and the angle is at least 1800 minus the tolerance |
| `off` | Anything else |

`matches` counts the `match` verdicts, and `out_of` the marks. `mean_angle` is between the reported
directions of the student's mean and the reference's, or null if either has none.

## Searching and downloading
`GET /fits` searches the submissions, and `GET /fits.csv` downloads all that a search finds. This
finds the planes that fit poorly, with the worst first:

    as $PROF /fits -G --data-urlencode 'filter=kind = "plane" and deviation > 40' -d sort=-deviation

A filter has comparisons, `contains`, `starts_with`, `in (…)`, `and`, `or` and `not`, as in
`is_latest and not is_over_limit and site = "Flow 1"`. It and `sort` can use id, student_id, student,
site_id, site, specimen, revision, kind, declination, inclination, deviation, is_latest,
is_over_limit, submitted_at, angle and verdict. `angle = null` finds the fits that have none, and `<`,
`<=`, `>` and `>=` never do. Verdicts sort alphabetically, and nulls sort last in both directions.

A search gives each fit an `angle` and a `verdict` as a mark would, and judges a replaced fit as if
it were the latest. Both are null if the site has no reference or that leaves out the specimen, and for
a student until the site is released. So these are the class's ten worst fits, and its reversed lines:

    as $PROF /fits -G -d filter=is_latest -d sort=-angle -d limit=10
    as $PROF /fits.csv -G --data-urlencode 'filter=is_latest and verdict = "reversed"'

**A date without a time means that whole day, in UTC,** in every comparison and in `in`. So
`submitted_at <= 2027-01-07` finds the fits up to the end of 7 January, and `submitted_at > 2027-01-07`
the late ones. A full time is one moment. For a deadline in another time zone, write the midnight that
ends the day, with its offset. These are the fits that missed 7 January in California:

    as $PROF /fits.csv -G --data-urlencode 'filter=submitted_at >= 2027-01-08T00:00:00-08:00'

`GET /fits` and the four downloads answer 400 if they're given a parameter that they don't take, and
the reply's `field` names it. A 401 or a 403 comes first. To download one site's fits, send
`filter=site_id = 1`.

## Inviting someone again
Inviting a name that's already a member's gets 409 `taken` and changes nothing, whether or not they
have a password. Names that differ only in case are the same, so give a namesake another name.

To invite the same person again, add `"again": true`. They keep their id and their fits, and get the
new invitation's role and a new code, which ends their old one. That gets 404 if the name is nobody's,
and 409 `taken` if they have a password, so reset someone who has joined before you change their role.
Here cy is invited as a student, and then again as an instructor:

    as $PROF /members --json '{"name":"cy","role":"student"}'
    as $PROF /members --json '{"name":"cy","role":"instructor","again":true}'

## Handing a course over
Restart the portal with a new INSTRUCTOR_NAME and an INSTRUCTOR_PASSWORD. That adds an instructor, who
is now the head. **The name mustn't be a member's already,** even an invited one's: starting with such
a name, or with none, doesn't change who the head is.

Only the head can invite anyone as an instructor, reset an instructor or invite one again. Any other
instructor gets 403 `outranked`, and nobody can reset the head. An earlier head is an ordinary
instructor, and keeps their access until they're removed.

## Removing an instructor
The head resets them, and discards the new code. Their password and sessions end, and so does every
unused code that they got by inviting or resetting someone. The people whom those were for keep their
place, role and fits, and can be reset, or invited with `again`. Anyone who has already joined stays in, so
look through `GET /members`, and reset any account that the instructor may have joined as. That may be
an instructor's if they were once the head.

## Upgrading
**Stop the old server first,** and then start the new build on the same database. It updates the tables
as it starts. If the database has been used by one of the portal's early builds, check these too:

- Early builds didn't record who got a code. So **a code that one of them handed out may work until its
  week is up,** even if you remove the instructor who has it. To end it, reset the person that it's
  for, or invite them again. Those builds would also accept a canceled code, so they won't start on
  the database once this one has.
- Early builds let any instructor invite another, and those accounts stay. Look through `GET /members`
  for one that you don't expect, above all when you remove an instructor.
- If an early build added several instructors from the settings, the last of them is the head.

## Routes
| Route | Who | What it does |
|-|-|-|
| `POST /members` | Instructors | Invites a new `name` in a `role`, or with `again` a member who has no password. The role is student, or for the head also instructor. Hand them the reply's `code`, which works once, within a week |
| `POST /join` | Anyone | Sets a `password`, given a `code` |
| `POST /login` | Anyone | Gives a bearer `token` and the member's `id`, for a `name` and `password` |
| `POST /logout`, `PUT /password` | Members | Ends the session, or replaces `old_password` with `password` |
| `GET /members` | Instructors | Lists the members |
| `POST /members/:id/reset` | Instructors | Ends a password and its sessions, cancels the unused codes that the member got by inviting or resetting others, and gives a new `code` |
| `POST /sites` | Instructors | Adds a site, with its `name`, `max_deviation` and `specimens` |
| `POST /sites/:id/specimens`, `PUT /sites/:id/limit` | Instructors | Adds `specimens`, or sets `max_deviation` |
| `POST /sites/:id/lock` | Instructors | Locks the site for good |
| `GET /sites`, `GET /sites/:id` | Members | Lists the sites, or shows one with its specimens. `locked_at` and `released_at` are null until then |
| `POST /sites/:id/fits` | Students | Submits or revises a fit. For a plane, the direction is its pole. Send an `idempotency-key` header to retry safely |
| `GET /sites/:id/mean` | Members | The class's mean. A student gets 403 `site_open` until the site is locked |
| `GET /sites/:id/means/:student_id` | That student, instructors | The mean of one student's fits |
| `PUT /sites/:id/reference` | Instructors | Replaces the reference with a `tolerance` and one or more `fits`, each for a different specimen and with no deviation. `drop` has to name each specimen that it removes. It answers as the GET does |
| `POST /sites/:id/release` | Instructors | Shows students the reference and their own marks, for good. It gets 409 `site_open` until the site is locked, and then 409 `no_reference` if it has none |
| `GET /sites/:id/reference` | Members | The `tolerance`, the `fits` in the order of the site's specimens, and their `mean` |
| `GET /sites/:id/marks/:student_id` | That student, instructors | One student's `marks`, `matches`, `out_of` and `mean_angle` |
| `GET /fits?filter=&sort=&limit=&after=` | Members | Searches submissions. A student finds only their own |
| `GET /fits.csv?filter=&sort=` | Instructors | Downloads all that a search finds |
| `GET /means.csv?site_id=` | Instructors | Downloads each student's mean, and the class's with no student's name, for one site or all |
| `GET /marks.csv?site_id=`, `GET /grades.csv?site_id=` | Instructors | Downloads each mark, or each student's totals, for one site or all. Sites with no reference are left out |

For a reference or their own marks, a student gets 403 `not_released` until the site is released.
Otherwise both reads give 404 `no_reference` if it has none.

`GET /sites` and `GET /fits` give up to 100 `items`, or a smaller `limit`. For more, send the reply's
`next` as `after`.

## What's proved and what's tested
`stet prove --thorough` checks the proofs, and `stet test --thorough --scripts` runs the tests.

**These are proved** for any list of fits in any order, given that no two share an id:
- No specimen counts twice in a mean. One that's listed under two names is two specimens.
- A student's mean has exactly their latest fits that are within the site's limit. For each specimen,
  the class's mean has the newest of those.
- Those means are worked out from just the fits that they list. Each has a direction only once it has
  stopped moving, and a cone exactly when it has a direction and three fits or more, one of them a line.
- Each specimen of the reference gets one mark, by the student's latest fit, with the verdict that the
  table above gives for its angle. A mark is neither `missing` nor `over_limit` exactly when its fit is
  in the student's mean. `matches` and `out_of` count the marks correctly.

Those proofs take the program's geometry and its test of stopping as given, so they don't show that a
direction, k, α95 or an angle is right. Nor do they cover reading the right fits, limit and reference
from the database, a search's SQL, or writing the reply.

**These are proved of the routes,** though what the database and libraries then do is only tested:
- A fit is saved only after its request has asked to hold the site's row, and then read it as open.
- A student is sent the class's mean only if the site was read as locked, and a reference or marks only
  if it was read as released. They have to ask for marks by their own id.
- A student's request for a search, a mean, a reference or marks waits its turn among their other
  requests for those, before it asks for any fits.
- An invitation gives an instructor's role only if its sender has the head's rank. Without `again`, it
  asks for a code only for a name that it has just added.
- A reset that succeeds has asked to replace the password, and then to cancel the member's codes.

**Everything else is only tested, including that students' work and a reference stay private.**
- Directions, k and α95 are compared with a second implementation of the paper (test/paper.py) and with
  simulated sites, but not with published data.
- Searches, marks' angles and downloads are compared with a plain model of a class (src/model.tests).
  Logins, invitations and resets are compared with one of its members (src/roster.tests).
- For privacy, a class is played with and without a classmate's work or an unreleased reference, and a
  student's replies are compared byte for byte, though not for how long they take (src/privacy.tests).
- Writes race a lock, a reset and one another, and one student floods the portal with reads. Most of
  that runs in simulations beside each module, and the scripts in test/ use the built program.

The database also refuses an angle that's out of range, a change to a saved fit, a new fit or limit at a
locked site, the release of an open site, and the undoing of a lock or a release.
