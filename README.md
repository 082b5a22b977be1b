# Site Mean Interpretation Portal

An HTTP service on Postgres for a paleomagnetism course. Students submit a line or a great circle for
each specimen, and revise it until an instructor locks the site. The portal combines the fits into
site means, by McFadden and McElhinny's (1988) method. Instructors search the submissions, mark
them against a reference of their own, and download tables for grading.

**Every angle is a whole number of tenths of a degree,** in requests, replies and downloads.

## Running it
Build it with `stet build`. Then start it on Postgres 14 or later, with the login of the first
instructor, who is the course's *head*:

    export INSTRUCTOR_NAME=prof INSTRUCTOR_PASSWORD='choose a long one'
    DATABASE_URL=postgres://user:password@localhost/portal tmp/main

To try it on a development database, run `kit/bin/with-database tmp/main` in place of the second
line. It listens on 127.0.0.1:8080, unless you set HOST or PORT.

    field() { python3 -c "import json, sys; print(json.load(sys.stdin)['$1'])"; }
    as() { curl -s -H "Authorization: Bearer $1" "127.0.0.1:8080$2" "${@:3}"; }

    PROF=$(curl -s 127.0.0.1:8080/login --json '{"name":"prof","password":"choose a long one"}' | field token)
    as $PROF /sites --json '{"name":"Flow 1","max_deviation":50,"specimens":["a","b","c"]}'
    CODE=$(as $PROF /members --json '{"name":"ann","role":"student"}' | field code)

    curl -s 127.0.0.1:8080/join --json '{"code":"'$CODE'","password":"magnetite 580"}'
    ANN=$(curl -s 127.0.0.1:8080/login --json '{"name":"ann","password":"magnetite 580"}' | field token)
    as $ANN /sites/1/fits --json '{"specimen":"a","kind":"line","declination":1850,"inclination":-400,"deviation":21}'
    as $ANN /sites/1/fits --json '{"specimen":"b","kind":"plane","declination":900,"inclination":50,"deviation":44}'
    as $ANN /sites/1/fits --json '{"specimen":"c","kind":"plane","declination":2300,"inclination":400,"deviation":38}'

    as $PROF /sites/1/lock -X POST
    as $ANN /sites/1/mean
    # {"status":"found","lines":1,"planes":2,"declination":1808,"inclination":-391,"precision":248.3,"cone":130,"fit_ids":[1,2,3]}

    as $PROF /fits -G --data-urlencode 'filter=kind = "plane" and deviation > 40' -d sort=-deviation
    as $PROF /means.csv

## Marking a site
Set the site's *reference*, which is your own interpretation. Each PUT replaces the whole of it, and
works even after the lock or the release. Students see nothing of it until you release the site.

    as $PROF /sites/1/reference -X PUT --json '{"tolerance":50,"fits":[
      {"specimen":"a","kind":"line","declination":1850,"inclination":-430},
      {"specimen":"b","kind":"plane","declination":2700,"inclination":50}]}'
    as $PROF /marks.csv
    # site,student,specimen,fit_id,angle,verdict
    # Flow 1,ann,a,1,30,match
    # Flow 1,ann,b,2,100,off
    as $PROF /grades.csv
    as $PROF /sites/1/release -X POST

To correct one fit, send them all. A PUT that leaves out a specimen of the current reference gets 409
`specimen_left_out` and changes nothing, unless its `drop` names each one that it leaves out. Any other
name in `drop` has no effect. A dropped fit is gone for good, as b is here:

    as $PROF /sites/1/reference -X PUT --json '{"tolerance":50,"drop":["b"],"fits":[
      {"specimen":"a","kind":"line","declination":1850,"inclination":-430}]}'

A student gets a mark for each specimen in the reference, by their latest fit for it. Its `angle` is
between two lines (0 to 1800), between two planes' nearer poles (0 to 900), or from a line to a great
circle (0 to 900). Its `verdict` goes by the rounded angle, and is the first of these that applies:

| Verdict | When |
|-|-|
| `missing` | There's no fit, so `fit_id` and `angle` are null |
| `over_limit` | The fit is over the site's limit |
| `other_kind` | One is a line and the other a plane |
| `match` | The angle is at most the `tolerance`, which is from 0 to 900 |
| `reversed` | Both are lines, and the angle is at least 1800 minus the tolerance |
| `off` | Anything else |

`matches` counts the `match` verdicts, and `out_of` the marks. `mean_angle` is between the reported
directions of the student's mean and the reference's, or null if either has none.

A search gives each fit an `angle` and a `verdict` in the same way, and a replaced one too, as if it
were the latest. Both are null if the site has no reference or that leaves out the specimen, and for
a student until the site is released. So these are the class's ten worst fits, and its reversed lines:

    as $PROF /fits -G -d filter=is_latest -d sort=-angle -d limit=10
    as $PROF /fits.csv -G --data-urlencode 'filter=is_latest and verdict = "reversed"'

## Inviting someone again
Inviting a name that's already a member's gets 409 `taken` and changes nothing, whether or not they
have a password. Names that differ only in case are the same, so give a namesake another name.

To invite the same person again, add `"again": true`. They keep their id and their fits, and get the
new invitation's role and a new code, which ends their old one. That gets 404 if the name is nobody's,
and 409 `taken` if they have a password, so reset someone who has joined before you change their role.

    as $PROF /members --json '{"name":"cy","role":"instructor","again":true}'

## Handing a course over
Restart the portal with a new INSTRUCTOR_NAME and an INSTRUCTOR_PASSWORD. That adds an instructor, who
is now the head. **The name mustn't be a member's already,** even an invited one's: starting with such
a name, or with none, doesn't change who the head is.

Only the head can invite anyone as an instructor, reset an instructor or invite one again. Any other
instructor gets 403 `outranked`, and nobody can reset the head. An earlier head is an ordinary
instructor, and keeps their access until they're removed. If an older build added several instructors
from the settings, the last of them is the head.

## Removing an instructor
The head resets them, and discards the new code. Their password and sessions end, and so does every
unused code that they got by inviting or resetting someone. The people whom those were for keep their
place, role and fits, and can be reset, or invited with `again`. Anyone who has already joined stays in, so
look through `GET /members`, and reset any account that the instructor may have joined as. That may be
an instructor's if they were once the head, or invited it under an older build, which let them.

Older builds didn't record who got a code. So **a code that was already out when you installed this
one may work until its week is up,** unless you invite or reset the person that it's for. An older
build would also accept a canceled code, so none will start once this one has.

## Routes
| Route | Who | What it does |
|-|-|-|
| `POST /members` | Instructors | Invites a new `name` in a `role`, or with `again` a member who has no password. The role is student, or for the head also instructor. Hand them the reply's `code`, which works once, within a week |
| `POST /join` | Anyone | Sets a `password`, given a `code` |
| `POST /login` | Anyone | Gives a bearer `token` and the member's `id`, for a `name` and `password` |
| `POST /logout`, `PUT /password` | Members | Ends the session, or replaces `old_password` with `password` |
| `GET /members` | Instructors | Lists the members |
| `POST /members/:id/reset` | Instructors | Ends a password and its sessions, cancels the unused codes that the member got by inviting or resetting others, and gives a new `code` |
| `POST /sites` | Instructors | Adds a site, with its `name`, `max_deviation` and `specimens` |
| `POST /sites/:id/specimens`, `PUT /sites/:id/limit` | Instructors | Adds `specimens`, or sets `max_deviation` |
| `POST /sites/:id/lock` | Instructors | Locks the site for good |
| `GET /sites`, `GET /sites/:id` | Members | Lists the sites, or shows one with its specimens. `locked_at` and `released_at` are null until then |
| `POST /sites/:id/fits` | Students | Submits or revises a fit. For a plane, the direction is its pole. Send an `idempotency-key` header to retry safely |
| `GET /sites/:id/mean` | Members | The class's mean. A student gets 403 `site_open` until the site is locked |
| `GET /sites/:id/means/:student_id` | That student, instructors | The mean of one student's fits |
| `PUT /sites/:id/reference` | Instructors | Replaces the reference with a `tolerance` and one or more `fits`, each for a different specimen and with no deviation. `drop` has to name each specimen that it removes. It answers as the GET does |
| `POST /sites/:id/release` | Instructors | Shows students the reference and their own marks, for good. It gets 409 `site_open` until the site is locked, and then 409 `no_reference` if it has none |
| `GET /sites/:id/reference` | Members | The `tolerance`, the `fits` in the order of the site's specimens, and their `mean` |
| `GET /sites/:id/marks/:student_id` | That student, instructors | One student's `marks`, `matches`, `out_of` and `mean_angle` |
| `GET /fits?filter=&sort=&limit=&after=` | Members | Searches submissions. A student finds only their own |
| `GET /fits.csv?filter=&sort=` | Instructors | Downloads all that a search finds |
| `GET /means.csv?site_id=` | Instructors | Downloads each student's mean, and the class's with no student's name, for one site or all |
| `GET /marks.csv?site_id=`, `GET /grades.csv?site_id=` | Instructors | Downloads each mark, or each student's totals, for one site or all. Sites with no reference are left out |

For a reference or their own marks, a student gets 403 `not_released` until the site is released.
Otherwise both reads give 404 `no_reference` if it has none.

`GET /sites` and `GET /fits` give up to 100 `items`, or a smaller `limit`. For more, send the reply's
`next` as `after`.

`GET /fits` and the four downloads answer 400 if they're given a parameter that they don't take, and
the reply's `field` names it. A 401 or a 403 comes first. To download one site's fits, send
`filter=site_id = 1`.

A filter has comparisons, `contains`, `starts_with`, `in (…)`, `and`, `or` and `not`, as in
`is_latest and not is_over_limit and site = "Flow 1"`. It and `sort` can use id, student_id, student,
site_id, site, specimen, revision, kind, declination, inclination, deviation, is_latest,
is_over_limit, submitted_at, angle and verdict. `angle = null` finds the fits that have none, and `<`,
`<=`, `>` and `>=` never do. Verdicts sort alphabetically, and nulls sort last in both directions.

**A date without a time means that whole day, in UTC,** in every comparison and in `in`. So
`submitted_at <= 2027-01-07` finds the fits up to the end of 7 January, and `submitted_at > 2027-01-07`
the late ones. A full time is one moment. For a deadline in another time zone, write the midnight that
ends the day, with its offset. These are the fits that missed 7 January in California:

    as $PROF /fits.csv -G --data-urlencode 'filter=submitted_at >= 2027-01-08T00:00:00-08:00'

In a mean, `precision` is Fisher's k, and `cone` is the paper's α95. It has a direction only if its `status` is
`found`. The others are `no_lines`, `undetermined` (the lines cancel out, or their mean is exactly a
plane's pole) and `unsettled` (the points still moved after 100,000 rounds).

**With many planes, the paper's α95 is narrower than a true 95% cone.** In simulated sites it held the
true direction 95% of the time with lines alone, 90% with four lines and four planes, and 81% with one
line and twelve planes.

## What's proved and what's tested
**Proved of the fits that enter a mean,** for any list of fits in any order:
- No specimen counts twice. One that an instructor lists under two names is two specimens.
- Each is its student's latest for that specimen, and is within the site's limit. Every such fit is
  used, unless a classmate's newer one for the specimen is.
- Given that no two fits share an id, a student's mean has exactly their latest fits that are within
  the limit, and the class's mean has no fit that its student's own mean leaves out.

**Proved of a mean:**
- Its status and numbers are worked out from the fits that it lists, and from no others. It lists
  them in the order of their ids.
- It has a direction only once the evolving mean has stopped, with a point from every plane.
- If it has a line, it lacks a direction only if the vectors cancel out, the mean stops on a plane's
  pole, or the mean moved in every one of its rounds.
- It has a cone exactly when it has a direction and three fits or more, one of them a line.
- A row of the table of means has the status and numbers of the mean of the fits that it's given.

Those claims use the program's own geometry: a direction's vector, the nearest point on a circle, one
round's step, the formulas for k and α95, and its limits on rounds and on stillness. So they don't
show that those are right. Nor do they cover loading a site's fits and its limit, picking out each
student's fits for their mean or their row, a search's SQL, or writing JSON and CSV.

**Proved of marks,** given one student's fits in any order:
- There's one for each specimen in the reference, in its order. It's `missing` exactly when there's no
  fit for that specimen. Otherwise it names the latest, and has the verdict that the table above
  gives for its angle.
- Given that no two fits share an id, a mark is neither `missing` nor `over_limit` exactly when the
  student's mean lists its fit.
- Whatever the tolerance, a line is a `match` only if its angle is at most 90 degrees, and `reversed`
  only if it's more.
- `matches` counts the `match` verdicts, and `out_of` is the number of marks.

That the angles are right, `mean_angle` included, is only tested. So is loading a reference and a
student's fits, giving the reference's fits to its mean, and writing the replies and tables. A search
works out its angles and verdicts again in SQL, so none of these proofs covers them.

**Proved of the routes:**
- A fit is written only after its transaction has asked to lock that site's row, and then read the
  site as open. That the SQL takes the lock, and keeps to that site, is only tested.
- A student's request for a search, a mean, a reference or marks waits its turn before it asks for any
  fits. That each member has one turn at a time, which lasts until the read has ended, is only tested.
- The route for the class's mean answers a student only if it has read the site as locked.
- The routes for a reference and for marks answer a student only if they've read the site as released.
  For marks, the student also has to have asked by their own id.
- A reset that succeeds has asked to replace the member's password, and then to cancel the codes that
  they hold. That the password, its sessions and those codes then stop working is only tested.
- An invitation without `again` asks for a code only for a name that it has just added as a member, and
  sets only the role of whoever that code is for. That a member's name can't be added twice is only
  tested.
- An invitation gives more than a student's role only if its sender has the head's rank. That only the
  head has that rank is only tested.
- Normalizing a declination always succeeds, and keeps its bearing.

**Those claims don't prove that students' work or a reference stays private.** These are only tested:
- Who is signed in, and whether they count as a student or an instructor.
- A reply has only the site and the student that it should, so a student's own search, mean and marks
  have no classmate's fits.
- A student's search has no angle or verdict before the release, and a refusal gives nothing away.
- Those who may read a mean, a reference or marks do get an answer.

The first four claims go by the functions that src/access.stet has today for reaching fits and
references, so a new one would need a claim of its own. No proof covers a change to a site's limit or
its specimens, which specimens a new reference may leave out, or when a site may be released.

**The compiler also checks which code calls what:**
- Only the route for the class's mean calls `access.class_fits`, which reads classmates' fits for a
  student.
- Only the routes for references, marks, grades, searches and the release call the functions that
  reach a reference, so the routes for means don't.
- Only src/codes.stet makes and accepts codes (`invite_by_hand` and `finish`), only a reset calls
  `set_password`, and only the code that appoints the head skips the test of rank (`allowed_by_app`).
- Only an invitation and a reset call `codes.issue`, and only an invitation and a head's stepping down
  call `set_role`. Only the code that appoints the head calls `add_admin_from_env_with`.

**Checked at run time.** An angle's range is checked as it's read and as a mean is rounded. The
database refuses an angle that's out of range, any change to a saved fit, a change to a locked site's
limit or lock, and a new fit there. It refuses to release an open site, and to change or undo a
release. Only the routes keep a locked site's specimens as they are.

**Only tested:**

| What | How | Where |
|-|-|-|
| The mean, k and α95 | Against a second implementation of the paper's steps, on steep, reversed, scattered and plane-heavy sites, and against simulated sites whose true direction is known. Not against published data | test/sites.py, test/course.py, src/mean.tests |
| `is_latest and not is_over_limit` finds the fits in a student's mean, and the tables agree with the routes | Against a plain model of a class, after each of many fits, limits and locks | src/model.tests |
| Marks' angles are right, the tables of marks and grades agree with the routes, and a reference changes no mean, and no other field of a search | Against that model, which has another formula for angles, through new references and releases. Also the owner's worked cases, and 30 students with full quotas and 200 specimens | src/model.tests, src/marking.tests, src/marking_routes.tests, test/course.py |
| A search gives a latest fit its mark's angle and verdict, and filters, sorts and pages by them | Against the marks, on generated fits, at the edges of each verdict, on the directions that are hardest to round, and with full quotas. Also against that model, the owner's worked cases, and a race with a new reference | src/search.tests, src/model.tests, test/course.py |
| An unreleased reference changes nothing that a student is sent | One class is played with and without references at an open and a locked site, and the replies are compared byte for byte. They include searches that filter and sort by angle and verdict | src/privacy.tests, src/search.tests |
| A reference is replaced whole, and only a locked site that has one is released | On the running server, in races between instructors, and on a site from before there were references | src/references.tests, src/main.tests |
| A specimen leaves a reference only if `drop` names it | On generated and chosen pairs of references that race, against the class's model, and with 200 of the longest names | src/references.tests, src/model.tests, test/course.py |
| A date in a filter is that whole day in UTC | Generated filters against a plain model, on fits at both sides of two midnights, in `/fits` and `/fits.csv` | src/deadlines.tests |
| A search or a download refuses just the parameters that it doesn't take | Generated parameters, on each of the five routes | src/parameters.tests |
| A locked site's means don't change | A fit, a new limit and a new specimen race the lock in simulations, and queue with it in all 24 orders on Postgres. 30 clients also rush a lock | src/lock.tests, src/fits.tests, test/lock.py, test/course.py |
| A site's times follow the order of its fits and its lock | In that rush, and in those 24 orders | test/course.py, test/lock.py |
| A student's replies don't depend on a classmate's work, but for a locked site's mean and gaps in fit ids | One class is played with and without that work, and the replies are compared byte for byte. How long they take isn't compared | src/privacy.tests |
| One student's reads don't take the database from the rest | Each route that reads fits is flooded while their table is stalled, and so are searches with long filters | test/crowding.py, src/turns.tests |
| No password, session or unused code of a reset instructor's gets anyone in, and other people's still do | Against a plain model of the members, after each of many invitations, resets and restarts. Invitations and joins also race a reset in simulations, and a stalled invitation does on Postgres | src/roster.tests, src/accounts.tests, test/reset.py |
| Only the head can reset an instructor, and nobody can reset the head | Against that model, through handovers. Also with the heads that an older build leaves, and with a clock that's put back | src/roster.tests, src/accounts.tests |
| An invitation without `again` changes no member and ends no code, and only the head's makes an instructor | Against that model, with names in either case. In simulations, eight invitations race for one name, and an assistant's codes race a promotion | src/roster.tests, src/accounts.tests |
| Who may see and change what, accounts, search and retries | On the running server | The other .tests files |
